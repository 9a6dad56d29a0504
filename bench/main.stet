// Times the map on an 800-mile line. The argument is how many readings there are to a foot.

import random
import wallmap { Late, Reading, Stretch, WallMap }
import wallmap/disk { PageDisk }
import wallmap/simulated_disk { SimulatedDisk }

const feet = 800 * 5280

data Usage {}

Usage is Shown {
  fn text(self) -> Text { "give the readings to a foot, from 1 to 12" }
}

// The calls' results are added up and printed, so that none of the work can be optimized away.
fn time<E>(name: Str, calls: Int, call: fn() -> Int fails E) fails E {
  start = Clock.monotonic()
  var checksum = 0
  for _ in 0..calls { checksum +%= call() }
  nanos = (Clock.monotonic() - start).micros() * 1000 / calls
  Console.print("{name.pad_end(34)}{nanos.with_commas().pad_start(15)} ns a call  (sum {checksum})")
}

fn any_stretch(length: Int, line: Int, edit rng: random.Rng) -> Stretch {
  start = rng.below(line - length)
  Stretch(start, start + length)
}

// One reading in 100,000 is missing.
fn tool_run(line: Int, edit rng: random.Rng) -> List<Reading> {
  var survey = List<Reading>()
  for at in 0..line {
    if rng.below(100_000) == 0 { continue }
    survey.push(Reading { stretch: Stretch(at, at + 1), thickness: u32(300 + rng.below(100_000)) })
  }

  survey
}

fn main() {
  per_foot = (Env.args().first() else "1").to_int() else fail Usage {}
  if not 1 <= per_foot <= 12 { fail Usage {} }
  (line, mile) = (feet * per_foot, 5280 * per_foot)
  var rng = random.new(1)

  var survey = tool_run(line, edit rng)
  with PageDisk = SimulatedDisk(1_000_000) {
    var map = WallMap.create()
    time("record {survey.size} readings", 1, () => {
      map.record(survey.take())
      map.free_pages()
    })

    time("open", 10, () => WallMap.open().free_pages())
    time("scan the line", 1, () => {
      var count = 0
      map.each_reading(wallmap.everywhere, _ => count += 1)
      count
    })

    time("reading_at", 200_000, () => Int(map.reading_at(rng.below(line)) is not none))
    for miles in [1, 400] {
      time("thinnest in {miles} miles", 200_000, () => {
        Int(map.thinnest(any_stretch(miles * mile, line, edit rng)) is not none)
      })
    }

    time("gaps in the line", 100, () => map.gaps(Stretch(0, line)).size)
    for (name, length, calls) in [("one reading", 1, 100_000), ("100 miles", 100 * mile, 4)] {
      time("record {name}", calls, () => {
        stretch = any_stretch(length, line, edit rng)
        map.record([Reading { stretch, thickness: u32(rng.below(500)) }])
        map.detached_subtrees()
      })
    }

    time("free the detached pages", 1, () => map.free_detached(1_000_000))
  }

  with PageDisk = SimulatedDisk(1_000_000) { time_days(line, mile, edit rng) }
}

// A run on day 0, and then 10,000 digs, each on a day of its own.
fn time_days(line: Int, mile: Int, edit rng: random.Rng) {
  var map = WallMap.create(), survey = tool_run(line, edit rng), day = 0
  time("record_dated {survey.size} readings", 1, () => {
    map.record_dated(survey.take(), day)
    map.free_pages()
  })

  time("record_dated one reading", 10_000, () => {
    day += 1
    map.record_dated([Reading { stretch: any_stretch(1, line, edit rng), thickness: 250 }], day)
    map.free_pages()
  })

  time("days in the line", 100, () => map.days().size)
  for (name, due) in [("only the gaps", 0), ("all but the digs", 1), ("everything", day + 1)] {
    time("overdue: {name}", 100, () => map.overdue(Stretch(0, line), due).size)
  }

  for (name, survey_day) in [("refused", 0), ("accepted", day)] {
    time("record_dated 100 miles, {name}", 4, () => {
      new_pipe = Reading { stretch: any_stretch(100 * mile, line, edit rng), thickness: 500 }
      map.record_dated([new_pipe], survey_day) catch Late(late) { return late.position }
      map.detached_subtrees()
    })
  }

  for (name, length, calls) in [("one foot", 1, 10_000), ("100 miles", 100 * mile, 4)] {
    time("erase {name}", calls, () => {
      map.erase(any_stretch(length, line, edit rng))
      map.detached_subtrees()
    })
  }
}
