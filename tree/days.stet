// When each position was last surveyed.
//
// Days have a tree of their own, so a run costs one entry there however many readings it has, and
// equally thick neighbors stay one reading whatever their days. It's built as the tree of
// thicknesses is, from entries whose value is a stamp: 0 for undated, or else the day plus one.
// It starts with the first dated survey, so a surveyed position that it lacks is undated too.

import ../disk { PageSize }
import ./entry { Entry, Value }
import ./line { is_covered, is_erasure, is_joined, is_sound_root, line_of_root, reaches, reads }
import ./node { Leaves, Node, disk_holds }
import ./overwrite
import ./patch { Patch }
import ./problem { Problem }
import ./query
import ./space { Space }
import ./stretch { Reading, Stretch, are_apart }
import ./survey { Survey, is_overwrite, is_surveyed }

// Days are counted as the caller chooses.
pub type Day = Int where 0 <= it <= 2_147_483_647

// A surveyed stretch. Its day is none if it's undated.
pub data Surveyed { stretch: Stretch, day: Day? }

// The lowest position of a survey that already has a reading from a later day, and that day.
pub data Late { position: Int, day: Day }

pub Late is Shown {
  fn text(self) -> Text {
    "the survey is late: position {@position} has a reading from day {@day}"
  }
}

// What stamps mean. These don't call `stamp_of`, so that a slip in it can't pass unnoticed.
spec fn has_day(stamps: [Entry], position: Int, day: Day) -> Bool {
  reads(stamps, position, u32(day + 1))
}

spec fn has_day_from(stamps: [Entry], position: Int, day: Day) -> Bool {
  reaches(stamps, position, u32(day + 1))
}

spec fn has_day_after(stamps: [Entry], position: Int, day: Day) -> Bool {
  reaches(stamps, position, u32(day + 2))
}

// A survey gives its own positions its day, or none, and leaves every other as it was.
pub spec fn is_redated(later: [Entry], survey: [Reading], day: Day?, earlier: [Entry]) -> Bool {
  every position: Int {
    every stamp: Value {
      is_expected = if is_surveyed(survey, position) {
        day is some(known) and stamp == known + 1
      } else {
        reads(earlier, position, stamp)
      }

      stamp == 0 or reads(later, position, stamp) == is_expected
    }
  }
}

// No position has a day unless the line of thicknesses has a reading there.
pub spec fn are_days_of(stamps: [Entry], line: [Entry]) -> Bool {
  every position: Int {
    if has_day_from(stamps, position, 0) { is_covered(line, position) }
  }
}

pub spec fn is_late_at(position: Int, survey: [Reading], day: Day, stamps: [Entry]) -> Bool {
  is_surveyed(survey, position) and has_day_after(stamps, position, day)
}

pub spec fn is_first_late(late: Late, survey: [Reading], day: Day, stamps: [Entry]) -> Bool {
  is_surveyed(survey, late.position)
    and has_day(stamps, late.position, late.day)
    and late.day > day
    and every position: Int {
      if is_late_at(position, survey, day, stamps) { late.position <= position }
    }
}

// They have just the window's positions that lack this day or a later one, in order, and each is as
// long as it can be.
pub spec fn are_overdue_of(found: [Stretch], stamps: [Entry], window: Stretch, day: Day) -> Bool {
  are_apart(found) and every position: Int {
    (any stretch in found { stretch.has(position) })
      == (window.has(position) and not has_day_from(stamps, position, day))
  }
}

// A survey erases no reading, so it leaves no day without one.
pub proof fn days_keep_their_readings(
  stamps: [Entry],
  line: [Entry],
  survey: [Reading],
  day: Day?,
  old_stamps: [Entry],
  old_line: [Entry],
) {
  about is_redated(stamps, survey, day, old_stamps), is_overwrite(line, survey, old_line)

  require is_redated(stamps, survey, day, old_stamps), is_overwrite(line, survey, old_line)
  require are_days_of(old_stamps, old_line)

  claim are_days_of(stamps, line)

  prove every reading in survey {
    every position in reading.stretch.start..reading.stretch.end { is_covered(line, position) }
  } by {
    prove reads(line, position, reading.thickness)
  }

  prove every entry in old_line {
    every position in entry.stretch.start..entry.stretch.end { is_covered(line, position) }
  } by {
    prove is_surveyed(survey, position) or reads(line, position, entry.value)
  }

  prove every dated in stamps {
    every position in dated.stretch.start..dated.stretch.end {
      dated.value == 0 or is_surveyed(survey, position) or has_day_from(old_stamps, position, 0)
    }
  } by {
    prove reads(stamps, position, dated.value)
  }
}

// An erasure takes the same stretch from both lines, so it leaves no day without a reading either.
pub proof fn erasing_leaves_no_stray_day(
  stamps: [Entry],
  line: [Entry],
  erased: Stretch,
  old_stamps: [Entry],
  old_line: [Entry],
) {
  about is_erasure(stamps, erased, old_stamps),
    is_erasure(line, erased, old_line),
    are_days_of(old_stamps, old_line)

  require is_erasure(stamps, erased, old_stamps), is_erasure(line, erased, old_line)
  require are_days_of(old_stamps, old_line)

  claim are_days_of(stamps, line)

  prove every entry in old_line {
    every position in entry.stretch.start..entry.stretch.end {
      erased.has(position) or is_covered(line, position)
    }
  } by {
    prove erased.has(position) or reads(line, position, entry.value)
  }

  prove every dated in stamps {
    every position in dated.stretch.start..dated.stretch.end {
      dated.value == 0 or (not erased.has(position) and has_day_from(old_stamps, position, 0))
    }
  } by {
    prove reads(stamps, position, dated.value)
  }
}

// Later days have greater stamps, and every day's is greater than that of an undated survey.
fn stamp_of(day: Day?) -> Value {
  if day is some(known) { u32(known + 1) } else { 0 }
}

fn day_of(stamp: Value) -> Day? {
  if stamp == 0 { none } else { Int(stamp) - 1 }
}

// Returns why a survey on this day is late, or none if it isn't.
pub fn lateness(survey: Survey, day: Day, day_root: Node?, page_size: PageSize) -> Late?
    fails Problem {
  later = try query.first_reaching(try day_root, survey.runs, stamp_of(day) + 1, page_size)
  Late {
    position: later.stretch.start,
    day: day_of(later.value) else panic("a stamp above a day's is a day's too"),
  }
}

// Returns the stretches of `window` that have an earlier day or none, in order.
pub fn overdue(day_root: Node, window: Stretch, day: Day, page_size: PageSize) -> List<Stretch>
    fails Problem {
  query.shortfalls(day_root, window, stamp_of(day), page_size)
}

// Writes the pages that give a survey's positions its day, and returns the new root.
pub fn record(
  survey: Survey,
  day: Day?,
  day_root: Node?,
  page_size: PageSize,
  edit space: Space,
) -> Node? fails Problem {
  claim every leaves: Leaves {
    earlier = line_of_root(day_root, leaves)
    if succeeds and disk_holds(leaves) and is_sound_root(day_root, leaves) and is_joined(earlier) {
      later = line_of_root(result, leaves)
      is_sound_root(result, leaves)
        and is_joined(later)
        and is_redated(later, survey.readings, day, earlier)
    }
  }

  if day is none and day_root is none { return none }
  overwrite.apply(Patch.uniform(survey, stamp_of(day)), day_root, :days, page_size, edit space)
}

// Writes the pages that take a stretch out of the tree, and returns the new root.
pub fn erase(stretch: Stretch, day_root: Node?, page_size: PageSize, edit space: Space) -> Node?
    fails Problem {
  claim every leaves: Leaves {
    earlier = line_of_root(day_root, leaves)
    if succeeds and disk_holds(leaves) and is_sound_root(day_root, leaves) and is_joined(earlier) {
      is_sound_root(result, leaves) and is_erasure(line_of_root(result, leaves), stretch, earlier)
    }
  }

  if day_root is none { return none }
  overwrite.apply(Patch.erasing([stretch]), day_root, :days, page_size, edit space)
}

// Returns the surveyed stretches of `window` in order, trimmed to it. `gaps` are the window's.
pub fn list(
  day_root: Node?,
  gaps: [Stretch],
  window: Stretch,
  page_size: PageSize,
) -> List<Surveyed> fails Problem {
  var listing = Listing { reached: window.start, gaps }
  if day_root is some(root) {
    query.each_entry(root, window, page_size, stamped => {
      if day_of(stamped.value) is some(day) {
        listing.add_dated(stamped.trimmed_to(window).stretch, day)
      }
    })
  }

  listing.add_undated_before(window.end)
  listing.found
}

// `found` has every surveyed stretch before `reached`, and `gaps` are those from there on.
type Listing { reached: Int, gaps: [Stretch], found: List<Surveyed> = [] }

fn Listing.add_dated(edit self, stretch: Stretch, day: Day) {
  @add_undated_before(stretch.start)
  @add_up_to(stretch.end, day)
}

// Between dated stretches, whatever isn't a gap is undated.
fn Listing.add_undated_before(edit self, end: Int) {
  while @gaps.first() is some(gap) and gap.start < end {
    @add_up_to(gap.start, none)
    @reached = gap.end
    @gaps = @gaps[1..]
  }

  @add_up_to(end, none)
}

fn Listing.add_up_to(edit self, end: Int, day: Day?) {
  if Stretch.checked(@reached, end) is some(stretch) { @found.push(Surveyed { stretch, day }) }
  @reached = end
}
