// What holds as a pass goes along. It adds only what the new line should have, and drops nothing.

part of overwrite

spec fn Pass.old_line(self, leaves: Leaves) -> [Reading] { line_of_root(@old_root, leaves) }

// The patch's readings that are still to come.
spec fn Pass.not_added(self) -> [Reading] { @patch.readings()[@added..] }

// Whether the new line should have this thickness at this position.
spec fn Pass.is_due(self, position: Int, thickness: Thickness, leaves: Leaves) -> Bool {
  @patch.leaves_reading(@old_line(leaves), position, thickness)
}

spec fn Pass.are_due(self, readings: [Reading], leaves: Leaves) -> Bool {
  every position: Int {
    every thickness: Thickness {
      if reads(readings, position, thickness) { @is_due(position, thickness, leaves) }
    }
  }
}

// Whether the builder may have this line. If its last reading can't be extended, nothing that's due
// may continue it.
spec fn Pass.may_have(self, built: [Reading], can_extend: Bool, leaves: Leaves) -> Bool {
  is_joined(built)
    and @are_due(built, leaves)
    and if built.last() is some(last) {
      can_extend or not @is_due(last.stretch.end, last.thickness, leaves)
    }
}

spec fn Pass.is_on_track(self, leaves: Leaves) -> Bool {
  is_ordered(@old_line(leaves))
    and is_joined(@old_line(leaves))
    and @builder.is_sound(leaves)
    and @may_have(@builder.line(leaves), @builder.can_extend(), leaves)
}

// Whether this thickness at this position has been added, or is in what's left of the patch.
spec fn Pass.has(self, position: Int, thickness: Thickness, leaves: Leaves) -> Bool {
  reads(@builder.line(leaves), position, thickness) or reads(@not_added(), position, thickness)
}

// Whether the pass is on track with all that `earlier` had, and what the patch leaves of `passed`.
spec fn Pass.has_kept(self, passed: [Reading], earlier: Pass, leaves: Leaves) -> Bool {
  @is_on_track(leaves) and every position: Int {
    every thickness: Thickness {
      if earlier.has(position, thickness, leaves)
          or (reads(passed, position, thickness) and not @patch.replaces(position)) {
        @has(position, thickness, leaves)
      }
    }
  }
}

// Whether each run that has been left behind ends before `position`.
spec fn Pass.has_runs_from(self, position: Int) -> Bool {
  every i in 0..@patch.runs.size - @runs.size { @patch.runs[i].end < position }
}

spec fn Pass.is_ready_for(self, subtree: Node, leaves: Leaves) -> Bool {
  @is_on_track(leaves)
    and @has_runs_from(subtree.extent().start)
    and is_sound(subtree, leaves)
    and every reading in line_of(subtree, leaves) { @old_line(leaves).has(reading) }
}

spec fn Pass.is_ready_to_trim(self, reading: Reading, leaves: Leaves) -> Bool {
  @is_on_track(leaves) and @has_runs_from(reading.stretch.start) and @old_line(leaves).has(reading)
}

// Whether the patch has no position in the extent, or right beside it.
spec fn is_clear_of(patch: Patch, extent: Stretch) -> Bool {
  every position: Int {
    if extent.start - 1 <= position <= extent.end { not patch.replaces(position) }
  }
}

// A subtree that no run touches was joined with its neighbors before, and they haven't changed.
proof fn reuse_is_right(pass: Pass, subtree: Node, leaves: Leaves) {
  require pass.is_ready_for(subtree, leaves), is_clear_of(pass.patch, subtree.extent())
  claim pass.may_have(pass.builder.line(leaves) + line_of(subtree, leaves), false, leaves)

  prove every reading in pass.patch.readings() {
    reading.stretch.end < subtree.extent().start or subtree.extent().end < reading.stretch.start
  } by {
    nearest = subtree.extent().start.clamp(reading.stretch.start, reading.stretch.end - 1)
    prove is_surveyed(pass.patch.readings(), nearest) and pass.patch.replaces(nearest)
  }

  // No reading of the old line has its own thickness on either side of it.
  prove every reading in line_of(subtree, leaves) {
    not reads(pass.old_line(leaves), reading.stretch.start - 1, reading.thickness)
      and not reads(pass.old_line(leaves), reading.stretch.end, reading.thickness)
  }

  // So the builder's last reading, which is due, can't be continued by the subtree's first.
  if pass.builder.line(leaves).last() is some(last) {
    prove not continues(last, line_of(subtree, leaves)[0])
  }
}
