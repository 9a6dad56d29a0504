// What a branch remembers about the readings below each of its children.

import ./stretch { Reading, Stretch }

pub data Summary {
  // From the start of the first reading to the end of the last.
  extent: Stretch,
  // The first of the thinnest readings.
  thinnest: Reading,
  // Whether any position in the extent has no reading.
  has_gaps: Bool,
}

pub fn Summary.of_reading(reading: Reading) -> Summary {
  Summary { extent: reading.stretch, thinnest: reading, has_gaps: false }
}

// Sums up these readings together with some that lie further along.
pub fn Summary.followed_by(self, next: Summary) -> Summary {
  require @extent.end <= next.extent.start

  Summary {
    extent: Stretch(@extent.start, next.extent.end),
    thinnest: if next.thinnest.thickness < @thinnest.thickness { next.thinnest } else { @thinnest },
    has_gaps: @has_gaps or next.has_gaps or @extent.end < next.extent.start,
  }
}

// Sums up the items of a page. Returns none if there aren't any, or they're out of order or
// overlap.
pub fn summarize<T>(items: [T], summary_of: fn(T) -> Summary) -> Summary? {
  var total = summary_of(try items.first())
  for item in items[1..] {
    next = summary_of(item)
    if next.extent.start < total.extent.end { return none }
    total = total.followed_by(next)
  }

  total
}
