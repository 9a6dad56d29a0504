// What a branch remembers about the readings below each of its children.

import ./stretch { Reading, Stretch, Thickness }

pub const no_ceiling: Thickness = u32.max_value()

pub data Summary {
  // From the start of the first reading to the end of the last.
  extent: Stretch,
  // The first of the thinnest readings.
  thinnest: Reading,
  // Whether any position in the extent has no reading.
  has_gaps: Bool,
  // No reading is thicker than this. It's the thickest, in a tree that keeps track of that.
  ceiling: Thickness = no_ceiling,
}

pub fn Summary.of_reading(reading: Reading) -> Summary {
  Summary {
    extent: reading.stretch,
    thinnest: reading,
    has_gaps: false,
    ceiling: reading.thickness,
  }
}

// Sums up these readings together with some that lie further along.
pub fn Summary.followed_by(self, next: Summary) -> Summary {
  require @extent.end <= next.extent.start

  Summary {
    extent: Stretch(@extent.start, next.extent.end),
    thinnest: if next.thinnest.thickness < @thinnest.thickness { next.thinnest } else { @thinnest },
    has_gaps: @has_gaps or next.has_gaps or @extent.end < next.extent.start,
    ceiling: max(@ceiling, next.ceiling),
  }
}

// Sums up the items of a page. Returns none if there aren't any, or they're out of order or
// overlap.
pub fn summarize<T>(items: [T], summary_of: fn(T) -> Summary) -> Summary? {
  spec parts = items.map(item => summary_of(item))

  claim (result is not none) == (parts.size > 0 and are_in_order(parts))
  claim if result is some(total) { sums_up(total, parts) }

  var total = summary_of(try items.first())
  for at in 1..items.size {
    invariant are_in_order(parts[..at]) and sums_up(total, parts[..at])

    next = summary_of(items[at])
    if next.extent.start < total.extent.end { return none }
    total = total.followed_by(next)
  }

  total
}

pub spec fn are_in_order(parts: [Summary]) -> Bool {
  every j in 0..parts.size {
    every i in 0..j { parts[i].extent.end <= parts[j].extent.start }
  }
}

// What a scan of the parts would find.
pub spec fn sums_up(total: Summary, parts: [Summary]) -> Bool {
  parts.size > 0
    and total.extent.start == parts[0].extent.start
    and total.extent.end == parts[parts.size - 1].extent.end
    and (every part in parts { total.thinnest.thickness <= part.thinnest.thickness })
    and (any at in 0..parts.size { is_first_as_thin(total.thinnest, parts, at) })
    and total.has_gaps == not is_unbroken(parts)
    and every part in parts { part.ceiling <= total.ceiling }
}

// The reading is the thinnest of the part at `at`, and every earlier part is thicker.
spec fn is_first_as_thin(reading: Reading, parts: [Summary], at: Int) -> Bool {
  require 0 <= at < parts.size

  reading == parts[at].thinnest
    and every i in 0..at { parts[i].thinnest.thickness > reading.thickness }
}

spec fn is_unbroken(parts: [Summary]) -> Bool {
  (every part in parts { not part.has_gaps })
    and every i in 1..parts.size { parts[i - 1].extent.end == parts[i].extent.start }
}
