// Queries on a tree. Each answers from the branches' summaries where it can, and reads a leaf only
// where it can't.

import ../disk { PageSize }
import ./node { Node }
import ./problem { Problem }
import ./stretch { Reading, Stretch, Thickness }

// Visits the readings that overlap `window`, in order and untrimmed.
pub fn each_reading<E>(
  subtree: Node,
  window: Stretch,
  page_size: PageSize,
  visit: fn(Reading) fails E,
) fails E | Problem {
  if subtree.children is some(children) {
    for child in overlapping(children.value, window) {
      // allow(may-not-terminate): each call is one level further down the tree.
      each_reading(child, window, page_size, visit)
    }
  } else {
    for reading in node.read_leaf(subtree, window, page_size) { visit(reading) }
  }
}

// Returns the first of the thinnest readings that overlap `window`, untrimmed. It reads at most the
// two leaves that the window's ends fall in.
pub fn thinnest(root: Node, window: Stretch, page_size: PageSize) -> Reading? fails Problem {
  var best: Reading? = none
  find_thinner([root], window, page_size, edit best)
  best
}

// Returns the stretches of `window` that have no reading, in order.
pub fn gaps(root: Node, window: Stretch, page_size: PageSize) -> List<Stretch> fails Problem {
  var search = GapSearch { window, reached: window.start }
  search.visit([root], page_size)
  if Stretch.checked(search.reached, window.end) is some(gap) { search.gaps.push(gap) }
  search.gaps
}

fn find_thinner(siblings: [Node], window: Stretch, page_size: PageSize, edit best: Reading?)
    fails Problem {
  candidates = overlapping(siblings, window)
  for candidate in candidates {
    remembered = candidate.link.summary.thinnest
    if remembered.stretch.overlaps(window) { offer(remembered, edit best) }
  }

  // That settles each subtree but one that the window cuts, whose thinnest reading is outside it.
  for candidate in candidates {
    remembered = candidate.link.summary.thinnest
    if remembered.stretch.overlaps(window) { continue }
    if not beats(remembered.thickness, candidate.extent().start, best) { continue }
    if candidate.children is some(children) {
      // allow(may-not-terminate): each call is one level further down the tree.
      find_thinner(children.value, window, page_size, edit best)
    } else {
      for reading in node.read_leaf(candidate, window, page_size) { offer(reading, edit best) }
    }
  }
}

fn offer(reading: Reading, edit best: Reading?) {
  if beats(reading.thickness, reading.stretch.start, best) { best = reading }
}

fn beats(thickness: Thickness, start: Int, best: Reading?) -> Bool {
  rival = best else return true
  (thickness, start) < (rival.thickness, rival.stretch.start)
}

// `gaps` has every gap in the window before `reached`.
type GapSearch { window: Stretch, reached: Int, gaps: List<Stretch> = [] }

fn GapSearch.visit(edit self, siblings: [Node], page_size: PageSize) fails Problem {
  for subtree in overlapping(siblings, @window) {
    if not subtree.link.summary.has_gaps {
      @pass_over(subtree.extent())
    } else if subtree.children is some(children) {
      // allow(may-not-terminate): each call is one level further down the tree.
      @visit(children.value, page_size)
    } else {
      for reading in node.read_leaf(subtree, @window, page_size) { @pass_over(reading.stretch) }
    }
  }
}

fn GapSearch.pass_over(edit self, surveyed: Stretch) {
  if Stretch.checked(@reached, surveyed.start) is some(gap) { @gaps.push(gap) }
  @reached = surveyed.end
}

fn overlapping(children: [Node], window: Stretch) -> [Node] {
  rest = children[children.partition_point(child => child.extent().end <= window.start)..]
  rest[..rest.partition_point(child => child.extent().start < window.end)]
}
