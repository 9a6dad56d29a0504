// When each position was last surveyed.
//
// Days have a tree of their own, so a run costs one item there however many readings it has, and
// equally thick neighbors stay one reading whatever their days. It's built as the tree of
// thicknesses is, from readings whose `thickness` is a stamp: 0 for undated, or else the day plus
// one. It starts with the first dated survey, so a surveyed position that it lacks is undated too.

import ../disk { PageSize }
import ./node { Node }
import ./overwrite
import ./problem { Problem }
import ./query
import ./space { Space }
import ./stretch { Stretch, Thickness }
import ./survey { Survey }

// Days are counted as the caller chooses.
pub type Day = Int where 0 <= it <= 2_147_483_647

// A surveyed stretch. Its day is none if it's undated.
pub data Surveyed { stretch: Stretch, day: Day? }

// The lowest position of a survey that already has a reading from a later day, and that day.
pub data Late { position: Int, day: Day }

pub Late is Shown {
  fn text(self) -> Text {
    "the survey is late: position {@position} has a reading from day {@day}"
  }
}

// Later days have greater stamps, and every day's is greater than that of an undated survey.
pub fn stamp_of(day: Day?) -> Thickness {
  if day is some(known) { u32(known + 1) } else { 0 }
}

fn day_of(stamp: Thickness) -> Day? {
  if stamp == 0 { none } else { Int(stamp) - 1 }
}

// Returns why a survey on this day is late, or none if it isn't.
pub fn lateness(survey: Survey, day: Day, day_root: Node?, page_size: PageSize) -> Late?
    fails Problem {
  later = try query.first_reaching(try day_root, survey.runs, stamp_of(day) + 1, page_size)
  Late {
    position: later.stretch.start,
    day: day_of(later.thickness) else panic("a stamp above a day's is a day's too"),
  }
}

// Writes the pages that give a survey's positions its day, and returns the new root.
pub fn apply(
  survey: Survey,
  day: Day?,
  day_root: Node?,
  page_size: PageSize,
  edit space: Space,
) -> Node? fails Problem {
  if day is none and day_root is none { return none }
  overwrite.apply(survey.filled_with(stamp_of(day)), day_root, :days, page_size, edit space)
}

// Returns the surveyed stretches of `window` in order, trimmed to it. `gaps` are the window's.
pub fn list(
  day_root: Node?,
  gaps: [Stretch],
  window: Stretch,
  page_size: PageSize,
) -> List<Surveyed> fails Problem {
  var listing = Listing { reached: window.start, gaps }
  if day_root is some(root) {
    query.each_reading(root, window, page_size, stamped => {
      if day_of(stamped.thickness) is some(day) {
        listing.add_dated(stamped.trimmed_to(window).stretch, day)
      }
    })
  }

  listing.add_undated_before(window.end)
  listing.found
}

// `found` has every surveyed stretch before `reached`, and `gaps` are those from there on.
type Listing { reached: Int, gaps: [Stretch], found: List<Surveyed> = [] }

fn Listing.add_dated(edit self, stretch: Stretch, day: Day) {
  @add_undated_before(stretch.start)
  @add_up_to(stretch.end, day)
}

// Between dated stretches, whatever isn't a gap is undated.
fn Listing.add_undated_before(edit self, end: Int) {
  while @gaps.first() is some(gap) and gap.start < end {
    @add_up_to(gap.start, none)
    @reached = gap.end
    @gaps = @gaps[1..]
  }

  @add_up_to(end, none)
}

fn Listing.add_up_to(edit self, end: Int, day: Day?) {
  if Stretch.checked(@reached, end) is some(stretch) { @found.push(Surveyed { stretch, day }) }
  @reached = end
}
