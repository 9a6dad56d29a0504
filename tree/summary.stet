// What a branch remembers about the entries below each of its children.

import ./entry { Entry, Value }
import ./stretch { Stretch }

pub const no_ceiling: Value = u32.max_value()

pub data Summary {
  // From the start of the first entry to the end of the last.
  extent: Stretch,
  // The first of the entries with the lowest value: the thinnest, or the oldest, with undated
  // counting as older than any day.
  lowest: Entry,
  // Whether any position in the extent has no entry.
  has_gaps: Bool,
  // No value is higher than this. The tree of days keeps its highest here, and the tree of
  // thicknesses has `no_ceiling`.
  ceiling: Value = no_ceiling,
}

pub fn Summary.of_entry(entry: Entry) -> Summary {
  Summary { extent: entry.stretch, lowest: entry, has_gaps: false, ceiling: entry.value }
}

// Sums up these entries together with some that lie further along.
pub fn Summary.followed_by(self, next: Summary) -> Summary {
  require @extent.end <= next.extent.start

  Summary {
    extent: Stretch(@extent.start, next.extent.end),
    lowest: if next.lowest.value < @lowest.value { next.lowest } else { @lowest },
    has_gaps: @has_gaps or next.has_gaps or @extent.end < next.extent.start,
    ceiling: max(@ceiling, next.ceiling),
  }
}

// Sums up the items of a page. Returns none if there aren't any, or they're out of order or
// overlap.
pub fn summarize<T>(items: [T], summary_of: fn(T) -> Summary) -> Summary? {
  spec parts = items.map(item => summary_of(item))

  claim (result is not none) == (parts.size > 0 and are_in_order(parts))
  claim if result is some(total) { sums_up(total, parts) }

  var total = summary_of(try items.first())
  for at in 1..items.size {
    invariant are_in_order(parts[..at]) and sums_up(total, parts[..at])

    next = summary_of(items[at])
    if next.extent.start < total.extent.end { return none }
    total = total.followed_by(next)
  }

  total
}

pub spec fn are_in_order(parts: [Summary]) -> Bool {
  every j in 0..parts.size {
    every i in 0..j { parts[i].extent.end <= parts[j].extent.start }
  }
}

// What a scan of the parts would find.
pub spec fn sums_up(total: Summary, parts: [Summary]) -> Bool {
  parts.size > 0
    and total.extent.start == parts[0].extent.start
    and total.extent.end == parts[parts.size - 1].extent.end
    and (every part in parts { total.lowest.value <= part.lowest.value })
    and (any at in 0..parts.size { is_first_as_low(total.lowest, parts, at) })
    and total.has_gaps == not is_unbroken(parts)
    and every part in parts { part.ceiling <= total.ceiling }
}

// The entry is the lowest of the part at `at`, and every earlier part is higher.
spec fn is_first_as_low(entry: Entry, parts: [Summary], at: Int) -> Bool {
  require 0 <= at < parts.size

  entry == parts[at].lowest and every i in 0..at { parts[i].lowest.value > entry.value }
}

spec fn is_unbroken(parts: [Summary]) -> Bool {
  (every part in parts { not part.has_gaps })
    and every i in 1..parts.size { parts[i - 1].extent.end == parts[i].extent.start }
}
