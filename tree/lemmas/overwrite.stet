// What holds as a pass goes along. It adds only what the new line should have, and drops nothing.

part of overwrite

spec fn Pass.old_line(self, leaves: Leaves) -> [Entry] { line_of_root(@old_root, leaves) }

// The patch's entries that are still to come.
spec fn Pass.not_added(self) -> [Entry] { @patch.entries()[@added..] }

// Whether the new line should have this value at this position.
spec fn Pass.is_expected(self, position: Int, value: Value, leaves: Leaves) -> Bool {
  @patch.leaves_entry(@old_line(leaves), position, value)
}

spec fn Pass.are_expected(self, entries: [Entry], leaves: Leaves) -> Bool {
  every position: Int {
    every value: Value {
      if reads(entries, position, value) { @is_expected(position, value, leaves) }
    }
  }
}

// Whether the builder may have this line. If its last entry can't be extended, nothing that's
// expected may continue it.
spec fn Pass.may_have(self, built: [Entry], can_extend: Bool, leaves: Leaves) -> Bool {
  is_joined(built)
    and @are_expected(built, leaves)
    and if built.last() is some(last) {
      can_extend or not @is_expected(last.stretch.end, last.value, leaves)
    }
}

spec fn Pass.is_on_track(self, leaves: Leaves) -> Bool {
  is_ordered(@old_line(leaves))
    and is_joined(@old_line(leaves))
    and @builder.is_sound(leaves)
    and @may_have(@builder.line(leaves), @builder.can_extend(), leaves)
}

// Whether this value at this position has been added, or is in what's left of the patch.
spec fn Pass.has(self, position: Int, value: Value, leaves: Leaves) -> Bool {
  reads(@builder.line(leaves), position, value) or reads(@not_added(), position, value)
}

// Whether the pass is on track with all that `earlier` had, and what the patch leaves of `passed`.
spec fn Pass.has_kept(self, passed: [Entry], earlier: Pass, leaves: Leaves) -> Bool {
  @is_on_track(leaves) and every position: Int {
    every value: Value {
      if earlier.has(position, value, leaves)
          or (reads(passed, position, value) and not @patch.replaces(position)) {
        @has(position, value, leaves)
      }
    }
  }
}

// Whether each run that has been left behind ends before `position`.
spec fn Pass.has_runs_from(self, position: Int) -> Bool {
  every i in 0..@patch.runs.size - @runs.size { @patch.runs[i].end < position }
}

spec fn Pass.is_ready_for(self, subtree: Node, leaves: Leaves) -> Bool {
  @is_on_track(leaves)
    and @has_runs_from(subtree.extent().start)
    and is_sound(subtree, leaves)
    and every entry in line_of(subtree, leaves) { @old_line(leaves).has(entry) }
}

spec fn Pass.is_ready_to_trim(self, entry: Entry, leaves: Leaves) -> Bool {
  @is_on_track(leaves) and @has_runs_from(entry.stretch.start) and @old_line(leaves).has(entry)
}

// Whether the patch has no position in the extent, or right beside it.
spec fn is_clear_of(patch: Patch, extent: Stretch) -> Bool {
  every position: Int {
    if extent.start - 1 <= position <= extent.end { not patch.replaces(position) }
  }
}

// A subtree that no run touches was joined with its neighbors before, and they haven't changed.
proof fn reuse_is_right(pass: Pass, subtree: Node, leaves: Leaves) {
  require pass.is_ready_for(subtree, leaves), is_clear_of(pass.patch, subtree.extent())
  claim pass.may_have(pass.builder.line(leaves) + line_of(subtree, leaves), false, leaves)

  prove every entry in pass.patch.entries() {
    entry.stretch.end < subtree.extent().start or subtree.extent().end < entry.stretch.start
  } by {
    nearest = subtree.extent().start.clamp(entry.stretch.start, entry.stretch.end - 1)
    prove is_covered(pass.patch.entries(), nearest) and pass.patch.replaces(nearest)
  }

  // No entry of the old line has its own value on either side of it.
  prove every entry in line_of(subtree, leaves) {
    not reads(pass.old_line(leaves), entry.stretch.start - 1, entry.value)
      and not reads(pass.old_line(leaves), entry.stretch.end, entry.value)
  }

  // So the builder's last entry, which is expected, can't be continued by the subtree's first.
  if pass.builder.line(leaves).last() is some(last) {
    prove not continues(last, line_of(subtree, leaves)[0])
  }
}
