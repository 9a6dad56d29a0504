// Queries on a tree. Each answers from the branches' summaries where it can, and reads a leaf only
// where it can't.

import ../disk { PageSize }
import ./entry { Entry, Value, is_ordered, min_value }
import ./line { are_sound, is_lower, is_sound, line_of, reaches, reads }
import ./node { Leaves, Node, disk_holds }
import ./problem { Problem }
import ./stretch { Stretch, are_apart, everywhere }
import ./summary { are_in_order }

// Visits the entries that overlap `window`, in order and untrimmed.
pub fn each_entry<E>(subtree: Node, window: Stretch, page_size: PageSize, visit: fn(Entry) fails E)
    fails E | Problem {
  if subtree.children is some(children) {
    for child in overlapping(children.value, window) {
      // allow(may-not-terminate): each call is one level further down the tree.
      each_entry(child, window, page_size, visit)
    }
  } else {
    for entry in node.read_leaf(subtree, window, page_size) { visit(entry) }
  }
}

// Returns the first of the lowest entries that overlap `window`, untrimmed. It reads at most the
// two leaves that the window's ends fall in.
pub fn lowest(root: Node, window: Stretch, page_size: PageSize) -> Entry? fails Problem {
  claim if fails { node.read_leaf failed _ }
  claim every leaves: Leaves {
    if succeeds and disk_holds(leaves) and is_sound(root, leaves) {
      is_best_of(result, line_of(root, leaves), window)
        and if result is some(found) { is_candidate(found, line_of(root, leaves), window) }
    }
  }

  var best: Entry? = none
  find_lower([root], window, page_size, edit best)
  best
}

// Returns the stretches of `window` that have no entry at all, in order.
pub fn gaps(root: Node, window: Stretch, page_size: PageSize) -> List<Stretch> fails Problem {
  shortfalls(root, window, min_value, page_size)
}

// Returns the stretches of `window` that fall short of `least`, in order: those that have a lower
// value, or no entry.
pub fn shortfalls(root: Node, window: Stretch, least: Value, page_size: PageSize) -> List<Stretch>
    fails Problem {
  claim if fails { node.read_leaf failed _ }
  claim every leaves: Leaves {
    if succeeds and disk_holds(leaves) and is_sound(root, leaves) {
      are_apart(result) and every position: Int {
        (any shortfall in result { shortfall.has(position) })
          == (window.has(position) and not reaches(line_of(root, leaves), position, least))
      }
    }
  }

  var search = ShortfallSearch { window, least, reached: window.start }
  if root.extent().overlaps(window) { search.visit(root, page_size) }
  if Stretch.checked(search.reached, window.end) is some(shortfall) { search.found.push(shortfall) }
  search.found
}

// Returns the first entry of `least` or more that overlaps any of `runs`, trimmed to the first
// that it overlaps. A leaf that lies inside a run is read only if it has the answer.
pub fn first_reaching(subtree: Node, runs: [Stretch], least: Value, page_size: PageSize) -> Entry?
    fails Problem {
  proved require are_apart(runs)
  claim if fails { node.read_leaf failed _ and not (fails Problem.in_doubt) }
  claim every leaves: Leaves {
    if succeeds and disk_holds(leaves) and is_sound(subtree, leaves) {
      is_first_reaching(result, line_of(subtree, leaves), runs, least)
    }
  }

  if subtree.link.summary.ceiling < least { return none }
  if first_overlapping(runs, subtree.extent()) is none { return none }
  children = subtree.children
    else return first_reaching_of(node.read_leaf(subtree, everywhere, page_size), runs, least)

  for at, child in children.value {
    invariant every leaves: Leaves {
      if disk_holds(leaves) and is_sound(subtree, leaves) {
        every done in children.value[..at] {
          is_first_reaching(none, line_of(done, leaves), runs, least)
        }
      }
    }

    // allow(may-not-terminate): each call is one level further down the tree.
    if first_reaching(child, runs, least, page_size) is some(found) { return found }
  }

  none
}

// Whether `found` starts at the runs' first position where the line has `least` or more, and has
// the line's value there. It's none if they have no such position.
spec fn is_first_reaching(found: Entry?, line: [Entry], runs: [Stretch], least: Value) -> Bool {
  (every position: Int {
    if runs.any(run => run.has(position)) and reaches(line, position, least) {
      found is some(first) and first.stretch.start <= position
    }
  })
    and if found is some(first) {
      runs.any(run => run.has(first.stretch.start))
        and reads(line, first.stretch.start, first.value)
        and first.value >= least
    }
}

fn first_reaching_of(entries: [Entry], runs: [Stretch], least: Value) -> Entry? {
  proved require are_apart(runs)
  claim if is_ordered(entries) { is_first_reaching(result, entries, runs, least) }

  for entry in entries {
    if entry.value >= least and first_overlapping(runs, entry.stretch) is some(run) {
      return entry.trimmed_to(run)
    }
  }

  none
}

fn first_overlapping(runs: [Stretch], stretch: Stretch) -> Stretch? {
  proved require are_apart(runs)
  claim if result is some(first) { runs.has(first) and first.overlaps(stretch) }
  claim every other in runs {
    if other.overlaps(stretch) { result is some(first) and first.start <= other.start }
  }

  run = try runs.get(runs.partition_point(each => each.end <= stretch.start))
  if run.start < stretch.end { run } else { none }
}

fn find_lower(siblings: [Node], window: Stretch, page_size: PageSize, edit best: Entry?)
    fails Problem {
  proved require are_in_order(siblings.map(sibling => sibling.link.summary))
  claim if fails { node.read_leaf failed _ }
  claim is_as_good(best, old best)
  claim every leaves: Leaves {
    if succeeds and disk_holds(leaves) and are_sound(siblings, leaves) {
      (every sibling in siblings { is_best_of(best, line_of(sibling, leaves), window) })
        and is_kept_or_found(best, old best, siblings, window, leaves)
    }
  }

  candidates = overlapping(siblings, window)
  for at, candidate in candidates {
    invariant is_as_good(best, old best)
    invariant every done in candidates[..at] {
      if done.link.summary.lowest.stretch.overlaps(window) {
        is_as_good(best, done.link.summary.lowest)
      }
    }

    invariant every leaves: Leaves {
      if are_sound(siblings, leaves) { is_kept_or_found(best, old best, siblings, window, leaves) }
    }

    remembered = candidate.link.summary.lowest
    if remembered.stretch.overlaps(window) { offer(remembered, edit best) }
  }

  // That settles each subtree but one that the window cuts, whose lowest entry is outside it.
  spec remembered_best = best
  for at, candidate in candidates {
    invariant is_as_good(best, remembered_best)
    invariant every leaves: Leaves {
      if disk_holds(leaves) and are_sound(siblings, leaves) {
        (every done in candidates[..at] { is_best_of(best, line_of(done, leaves), window) })
          and is_kept_or_found(best, old best, siblings, window, leaves)
      }
    }

    remembered = candidate.link.summary.lowest
    if remembered.stretch.overlaps(window) { continue }
    if not beats(remembered.value, candidate.extent().start, best) { continue }
    if candidate.children is some(children) {
      // allow(may-not-terminate): each call is one level further down the tree.
      find_lower(children.value, window, page_size, edit best)
    } else {
      offer_all(node.read_leaf(candidate, window, page_size), edit best)
    }
  }
}

fn offer_all(entries: [Entry], edit best: Entry?) {
  claim is_as_good(best, old best) and every entry in entries { is_as_good(best, entry) }
  claim best == old best or (best is some(found) and entries.has(found))

  for entry in entries { offer(entry, edit best) }
}

// No entry of the line that overlaps the window comes before `best`.
spec fn is_best_of(best: Entry?, line: [Entry], window: Stretch) -> Bool {
  every entry in line {
    if entry.stretch.overlaps(window) { is_as_good(best, entry) }
  }
}

spec fn is_as_good(best: Entry?, other: Entry?) -> Bool {
  rival = other else return true
  best is some(found) and not is_lower(rival, found)
}

spec fn is_candidate(entry: Entry, line: [Entry], window: Stretch) -> Bool {
  line.has(entry) and entry.stretch.overlaps(window)
}

spec fn is_kept_or_found(
  best: Entry?,
  earlier: Entry?,
  trees: [Node],
  window: Stretch,
  leaves: Leaves,
) -> Bool {
  best == earlier
    or (best is some(found)
      and any tree in trees { is_candidate(found, line_of(tree, leaves), window) })
}

fn offer(entry: Entry, edit best: Entry?) {
  if beats(entry.value, entry.stretch.start, best) { best = entry }
}

fn beats(value: Value, start: Int, best: Entry?) -> Bool {
  rival = best else return true
  (value, start) < (rival.value, rival.stretch.start)
}

// `found` has every shortfall in the window before `reached`.
type ShortfallSearch { window: Stretch, least: Value, reached: Int, found: List<Stretch> = [] }

// Whether a position is in a shortfall that has been found, or may yet be.
spec fn ShortfallSearch.is_open(self, position: Int) -> Bool {
  @reached <= position < @window.end or any shortfall in @found { shortfall.has(position) }
}

// Whether nothing from `start` on has been passed over.
spec fn ShortfallSearch.is_before(self, start: Int) -> Bool {
  @window.start <= @reached <= max(start, @window.start)
    and are_apart(@found)
    and every shortfall in @found { @window.covers(shortfall) and shortfall.end < @reached }
}

fn ShortfallSearch.visit(edit self, subtree: Node, page_size: PageSize) fails Problem {
  proved require subtree.extent().overlaps(@window)
  claim @window == old @window and @least == old @least
  claim if fails { node.read_leaf failed _ }
  claim every leaves: Leaves {
    if succeeds
        and disk_holds(leaves)
        and is_sound(subtree, leaves)
        and (old self).is_before(subtree.extent().start) {
      @is_before(subtree.extent().end) and every position: Int {
        @is_open(position)
          == ((old self).is_open(position)
            and not reaches(line_of(subtree, leaves), position, @least))
      }
    }
  }

  if subtree.link.summary.ceiling < @least { return }
  if @reaches_throughout(subtree) {
    @pass_over(subtree.extent())
  } else if subtree.children is some(children) {
    candidates = overlapping(children.value, @window)
    for at, child in candidates {
      invariant every leaves: Leaves {
        if disk_holds(leaves)
            and is_sound(subtree, leaves)
            and (old self).is_before(subtree.extent().start) {
          @is_before(if at == 0 { subtree.extent().start } else { candidates[at - 1].extent().end })
            and every position: Int {
              @is_open(position)
                == ((old self).is_open(position) and every done in candidates[..at] {
                  not reaches(line_of(done, leaves), position, @least)
                })
            }
        }
      }

      // Most children have no shortfall, and a call for each would take a third longer.
      if @reaches_throughout(child) {
        @pass_over(child.extent())
        continue
      }

      // allow(may-not-terminate): each call is one level further down the tree.
      @visit(child, page_size)
    }
  } else {
    @pass_over_all(node.read_leaf(subtree, @window, page_size))
  }
}

// Whether every position in the subtree's extent has `least` or more.
fn ShortfallSearch.reaches_throughout(self, subtree: Node) -> Bool {
  not subtree.link.summary.has_gaps and subtree.link.summary.lowest.value >= @least
}

fn ShortfallSearch.pass_over_all(edit self, entries: [Entry]) {
  spec is_ready = is_ordered(entries)
    and entries.size > 0
    and (old self).is_before(entries[0].stretch.start)
    and every entry in entries { entry.stretch.overlaps(old @window) }

  claim @window == old @window and @least == old @least
  claim if entries.is_empty() { identical(self, old self) }
  claim if is_ready {
    @is_before(entries[entries.size - 1].stretch.end) and every position: Int {
      @is_open(position)
        == ((old self).is_open(position) and not reaches(entries, position, @least))
    }
  }

  for at, entry in entries {
    invariant if is_ready and at > 0 { @is_before(entries[at - 1].stretch.end) }

    if entry.value >= @least { @pass_over(entry.stretch) }
  }
}

fn ShortfallSearch.pass_over(edit self, enough: Stretch) {
  claim @window == old @window and @least == old @least
  claim if (old self).is_before(enough.start) and enough.overlaps(@window) {
    @is_before(enough.end) and every position: Int {
      @is_open(position) == ((old self).is_open(position) and not enough.has(position))
    }
  }

  if Stretch.checked(@reached, enough.start) is some(shortfall) { @found.push(shortfall) }
  @reached = enough.end
}

fn overlapping(children: [Node], window: Stretch) -> [Node] {
  spec is_ordered = are_in_order(children.map(child => child.link.summary))

  claim if is_ordered { are_in_order(result.map(child => child.link.summary)) }
  claim if is_ordered {
    every child in result { children.has(child) and child.extent().overlaps(window) }
  }

  claim if is_ordered {
    every child in children {
      if child.extent().overlaps(window) { result.has(child) }
    }
  }

  rest = children[children.partition_point(child => child.extent().end <= window.start)..]
  rest[..rest.partition_point(child => child.extent().start < window.end)]
}
