// Lays a patch over the old tree in one pass, without changing any of the old tree's pages.
//
// A subtree that the patch covers is detached unread, and one that it doesn't touch is reused. So
// only the pages at the ends of the patch's runs are opened, however much lies between them.

part lemmas/overwrite

import ../disk { PageDisk, PageNumber, PageSize }
import ./builder { Builder }
import ./entry { Entry, Value, is_ordered }
import ./line {
  continues, is_covered, is_joined, is_sound, is_sound_root, line_of, line_of_all, line_of_root,
  reads,
}
import ./node { Leaves, Node, disk_holds, times_used_by }
import ./page { Kind }
import ./patch { Patch }
import ./problem { Problem }
import ./space { Space }
import ./stretch { Stretch }

type Pass {
  patch: Patch,
  // How many of the patch's entries have been added.
  added: Size = 0,
  // The patch's runs that haven't been left behind.
  runs: [Stretch],
  old_end: Int?,
  kind: Kind,
  page_size: PageSize,
  builder: Builder,
  old_root: ProofOnly<Node?>,
}
  claim @added <= @patch.entries().size
  claim @runs.size <= @patch.runs.size and @runs == @patch.runs[@patch.runs.size - @runs.size..]

// Writes the new tree's pages, and returns its root, or none if no entry is left.
pub fn apply(patch: Patch, root: Node?, kind: Kind, page_size: PageSize, edit space: Space) -> Node?
    fails Problem {
  claim space.follows(old space)
  claim before PageDisk.write(at, _) { (old space).times_spare(at) > 0 }

  // Each page of the old tree is in the new one or is given up, and the rest were spare.
  claim if succeeds {
    every page: PageNumber {
      times_used_by(result, page) + space.times_spare(page) + space.times_given_up(page)
        == times_used_by(root, page)
          + (old space).times_spare(page)
          + (old space).times_given_up(page)
    }
  }

  claim every leaves: Leaves {
    earlier = line_of_root(root, leaves)
    if succeeds and disk_holds(leaves) and is_sound_root(root, leaves) and is_joined(earlier) {
      is_sound_root(result, leaves) and patch.makes(line_of_root(result, leaves), earlier)
    }
  }

  var pass = Pass {
    patch,
    runs: patch.runs,
    old_end: root.map(old_root => old_root.extent().end),
    kind,
    page_size,
    builder: Builder(kind, page_size),
    old_root: proof_only(root),
  }

  if root is some(old_root) { pass.visit(old_root, edit space) }
  pass.add_new_before(Int.max_value(), edit space)
  pass.builder.finish(edit space)
}

fn Pass.visit(edit self, subtree: Node, edit space: Space) fails Problem {
  claim space.follows(old space)
  claim before PageDisk.write(at, _) { (old space).times_spare(at) > 0 }
  claim if succeeds {
    @builder.keeps_pages(space, old @builder, old space, [subtree])
  }

  claim every leaves: Leaves {
    if succeeds and disk_holds(leaves) and (old self).is_ready_for(subtree, leaves) {
      @has_kept(line_of(subtree, leaves), old self, leaves) and @has_runs_from(subtree.extent().end)
    }
  }

  extent = subtree.extent()
  while @runs.first() is some(run) and run.end < extent.start {
    invariant if (old self).has_runs_from(extent.start) { @has_runs_from(extent.start) }

    @runs = @runs[1..]
  }

  if not @must_change(extent) {
    @reuse(subtree, edit space)
  } else if @runs[0].covers(extent) {
    space.detach(subtree)
  } else {
    space.retire(subtree.link.page)
    spec (opened, opened_space) = (@builder, space)
    if subtree.children is some(children) {
      for done, child in children.value {
        invariant space.follows(old space)
        invariant @builder.keeps_pages(space, opened, opened_space, children.value[..done])
        invariant every leaves: Leaves {
          if disk_holds(leaves) and (old self).is_ready_for(subtree, leaves) {
            @has_kept(line_of_all(children.value[..done], leaves), old self, leaves)
              and @has_runs_from(
                if done == 0 { extent.start } else { children.value[done - 1].extent().end }
              )
          }
        }

        @visit(child, edit space)
      }
    } else {
      entries = node.read_whole_leaf(subtree, @kind, @page_size)
      for done, entry in entries {
        invariant space.follows(old space)
        invariant @builder.keeps_pages(space, opened, opened_space, [])
        invariant every leaves: Leaves {
          if disk_holds(leaves) and (old self).is_ready_for(subtree, leaves) {
            @has_kept(entries[..done], old self, leaves)
              and @has_runs_from(
                if done == 0 { extent.start } else { entries[done - 1].stretch.end }
              )
          }
        }

        @keep_uncovered(entry, edit space)
      }
    }
  }
}

// A subtree that only touches a run is opened too, since the entries where they meet may have to
// be joined. So is the right edge if anything will follow it, since its pages may be nearly empty.
fn Pass.must_change(self, extent: Stretch) -> Bool {
  run = @runs.first() else return false
  run.start <= extent.end or extent.end == @old_end
}

// Adds a subtree that no run touches.
fn Pass.reuse(edit self, subtree: Node, edit space: Space) fails Problem {
  claim space.follows(old space)
  claim if succeeds {
    @builder.keeps_pages(space, old @builder, old space, [subtree])
  }

  claim every leaves: Leaves {
    if succeeds
        and disk_holds(leaves)
        and (old self).is_ready_for(subtree, leaves)
        and is_clear_of(@patch, subtree.extent()) {
      @has_kept(line_of(subtree, leaves), old self, leaves)
    }
  }

  @add_new_before(subtree.extent().start, edit space)
  prove every leaves: Leaves {
    if @is_ready_for(subtree, leaves) and is_clear_of(@patch, subtree.extent()) {
      @may_have(@builder.line(leaves) + line_of(subtree, leaves), false, leaves)
    }
  } by {
    if @is_ready_for(subtree, leaves) and is_clear_of(@patch, subtree.extent()) {
      reuse_is_right(self, subtree, leaves)
    }
  }

  @builder.add_subtree(subtree, edit space)
}

// Adds the parts of an old entry that the patch leaves alone.
fn Pass.keep_uncovered(edit self, entry: Entry, edit space: Space) fails Problem {
  claim space.follows(old space)
  claim if succeeds { @builder.keeps_pages(space, old @builder, old space, []) }
  claim if succeeds and (old self).has_runs_from(entry.stretch.start) {
    @has_runs_from(entry.stretch.end)
  }

  claim every leaves: Leaves {
    if succeeds and disk_holds(leaves) and (old self).is_ready_to_trim(entry, leaves) {
      @has_kept([entry], old self, leaves)
    }
  }

  var rest = entry.stretch
  while @runs.first() is some(run) and run.start < rest.end {
    invariant space.follows(old space)
    invariant entry.stretch.start <= rest.start and rest.end == entry.stretch.end
    invariant if (old self).has_runs_from(entry.stretch.start) { @has_runs_from(rest.start + 1) }
    invariant every leaves: Leaves {
      if disk_holds(leaves) and (old self).is_ready_to_trim(entry, leaves) {
        @has_kept([], old self, leaves) and every position in entry.stretch.start..rest.start {
          @patch.replaces(position) or @has(position, entry.value, leaves)
        }
      }
    }

    if run.start > rest.start {
      @keep(entry.trimmed_to(Stretch(rest.start, run.start)), edit space)
    }

    if run.end >= rest.end { return }
    rest = Stretch(max(rest.start, run.end), rest.end)
    @runs = @runs[1..]
  }

  @keep(Entry { stretch: rest, value: entry.value }, edit space)
}

fn Pass.keep(edit self, entry: Entry, edit space: Space) fails Problem {
  claim space.follows(old space)
  claim if succeeds { @builder.keeps_pages(space, old @builder, old space, []) }
  claim every leaves: Leaves {
    if succeeds
        and disk_holds(leaves)
        and (old self).is_on_track(leaves)
        and (old self).are_expected([entry], leaves) {
      @has_kept([entry], old self, leaves)
    }
  }

  @add_new_before(entry.stretch.start, edit space)
  @builder.add_entry(entry, edit space)
}

// It's inline because it runs for each old entry that's kept, and usually adds nothing.
inline fn Pass.add_new_before(edit self, position: Int, edit space: Space) fails Problem {
  claim space.follows(old space)
  claim if succeeds { @builder.keeps_pages(space, old @builder, old space, []) }
  claim if succeeds and @not_added().first() is some(next) { position <= next.stretch.start }
  claim every leaves: Leaves {
    if succeeds and disk_holds(leaves) and (old self).is_on_track(leaves) {
      @has_kept([], old self, leaves)
    }
  }

  while @patch.get(@added) is some(entry) and entry.stretch.start < position {
    invariant space.follows(old space)

    @builder.add_entry(entry, edit space)
    @added += 1
  }
}
