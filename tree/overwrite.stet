// Lays a survey over the old tree in one pass, without changing any of the old tree's pages.
//
// A subtree that the survey covers is detached unread, and one that it doesn't touch is reused. So
// only the pages at the ends of the survey's runs are opened, however much lies between them.

import ../disk { PageDisk, PageNumber, PageSize }
import ./builder { Builder }
import ./node { Node, times_used_by }
import ./problem { Problem }
import ./space { Space }
import ./stretch { Reading, Stretch }
import ./survey { Survey }

type Pass {
  // What's left of the survey: the readings not added yet, and the runs not left behind.
  readings: [Reading],
  runs: [Stretch],
  old_end: Int?,
  page_size: PageSize,
  builder: Builder,
}

// Writes the new tree's pages, and returns its root.
pub fn apply(survey: Survey, root: Node?, page_size: PageSize, edit space: Space) -> Node?
    fails Problem {
  claim space.follows(old space)
  claim before PageDisk.write(at, _) { (old space).times_spare(at) > 0 }

  // Each page of the old tree is in the new one or is given up, and the rest were spare.
  claim if succeeds {
    every page: PageNumber {
      times_used_by(result, page) + space.times_spare(page) + space.times_given_up(page)
        == times_used_by(root, page)
          + (old space).times_spare(page)
          + (old space).times_given_up(page)
    }
  }

  var pass = Pass {
    readings: survey.readings,
    runs: survey.runs,
    old_end: root.map(old_root => old_root.extent().end),
    page_size,
    builder: Builder(page_size),
  }

  if root is some(old_root) { pass.visit(old_root, edit space) }
  pass.add_new_before(Int.max_value(), edit space)
  pass.builder.finish(edit space)
}

fn Pass.visit(edit self, subtree: Node, edit space: Space) fails Problem {
  claim space.follows(old space)
  claim before PageDisk.write(at, _) { (old space).times_spare(at) > 0 }
  claim if succeeds {
    @builder.keeps_pages(space, old @builder, old space, [subtree])
  }

  extent = subtree.extent()
  while @runs.first() is some(run) and run.end < extent.start { @runs = @runs[1..] }

  if not @must_change(extent) {
    @add_new_before(extent.start, edit space)
    @builder.add_subtree(subtree, edit space)
  } else if @runs[0].covers(extent) {
    space.detach(subtree)
  } else {
    space.retire(subtree.link.page)
    spec (opened, opened_space) = (@builder, space)
    if subtree.children is some(children) {
      for done, child in children.value {
        invariant space.follows(old space)
        invariant @builder.keeps_pages(space, opened, opened_space, children.value[..done])

        @visit(child, edit space)
      }
    } else {
      for reading in node.read_whole_leaf(subtree, @page_size) {
        invariant space.follows(old space)
        invariant @builder.keeps_pages(space, opened, opened_space, [])

        @keep_uncovered(reading, edit space)
      }
    }
  }
}

// A subtree that only touches a run is opened too, since the readings where they meet may have to
// be joined. So is the right edge if anything will follow it, since its pages may be nearly empty.
fn Pass.must_change(self, extent: Stretch) -> Bool {
  run = @runs.first() else return false
  run.start <= extent.end or extent.end == @old_end
}

// Adds the parts of an old reading that the survey leaves alone.
fn Pass.keep_uncovered(edit self, reading: Reading, edit space: Space) fails Problem {
  claim space.follows(old space)
  claim if succeeds { @builder.keeps_pages(space, old @builder, old space, []) }

  var rest = reading.stretch
  while @runs.first() is some(run) and run.start < rest.end {
    invariant space.follows(old space)

    if run.start > rest.start {
      @keep(reading.trimmed_to(Stretch(rest.start, run.start)), edit space)
    }

    if run.end >= rest.end { return }
    rest = Stretch(max(rest.start, run.end), rest.end)
    @runs = @runs[1..]
  }

  @keep(Reading { stretch: rest, thickness: reading.thickness }, edit space)
}

fn Pass.keep(edit self, reading: Reading, edit space: Space) fails Problem {
  @add_new_before(reading.stretch.start, edit space)
  @builder.add_reading(reading, edit space)
}

fn Pass.add_new_before(edit self, position: Int, edit space: Space) fails Problem {
  claim space.follows(old space)
  claim if succeeds { @builder.keeps_pages(space, old @builder, old space, []) }

  while @readings.first() is some(reading) and reading.stretch.start < position {
    invariant space.follows(old space)

    @builder.add_reading(reading, edit space)
    @readings = @readings[1..]
  }
}
