// Random surveys, erasures and reopenings, with every query compared to the model after each.

import random
import ../disk { PageDisk }
import ../simulated_disk { SimulatedDisk }
import ../tree/helpers { SmallPageSize, stripes }
import ../tree/model { Mix, Model }
import ../wallmap { Reading, WallMap }
import ./map_helpers {
  expect_all_as_model, expect_as_model, expect_no_page_lost, take_step_unless_late,
}
import ./scale { Scale, spread_length }

with PageDisk = SimulatedDisk(4000, 256)

test "every query agrees with the model, through surveys and reopenings" (seed: Int) {
  compare_with_model(seed, :undated_surveys, :plain, 3000)
}

test "every query agrees with the model on a deep tree, on pages of any small size" (
  seed: Int,
  page_size: SmallPageSize,
) {
  with PageDisk = SimulatedDisk(4000, page_size) {
    compare_with_model(seed, :undated_surveys, :plain, 3000, stripes(1400))
  }
}

// A leaf ends on the last byte of a page of 65,522, and a branch does too.
test "every query agrees with the model on the largest pages" {
  with PageDisk = SimulatedDisk(40, each(65_521, 65_522, 65_535, 65_536)) {
    compare_with_model(1, :undated_surveys, :plain, 20_000, stripes(10_000))
  }
}

test "every query agrees with the model at negative and huge positions" (seed: Int) {
  compare_with_model(seed, :undated_surveys, :spread, spread_length)
}

test "dated and undated surveys agree with the model, at any position and on any small page" (
  seed: Int,
  page_size: SmallPageSize,
) {
  with PageDisk = SimulatedDisk(4000, page_size) {
    compare_with_model(seed, :dated_surveys, :spread, spread_length)
  }
}

test "erasures among the surveys agree with the model, at any position and on any small page" (
  seed: Int,
  page_size: SmallPageSize,
) {
  with PageDisk = SimulatedDisk(4000, page_size) {
    compare_with_model(seed, :erasures, :spread, spread_length)
  }
}

fn compare_with_model(
  seed: Int,
  mix: Mix,
  scale: Scale,
  length: Size,
  first_survey: [Reading] = [],
) {
  var rng = random.new(seed), model = Model(length), map = WallMap.create()
  map.record(first_survey)
  model.record(first_survey)

  // The days are the first ten or the last ten. They mostly rise, but some go back a long way.
  first_day = [0, 2_147_483_647 - 9][rng.below(2)]
  for round in 0..32 {
    day = first_day
      + if rng.below(4) == 0 { rng.below(round / 4 + 3) } else { round / 4 + rng.below(3) }
    step = model.any_step(mix, day, edit rng)
    (count, writes) = (map.survey_count, PageDisk.counts.writes)
    refusal = take_step_unless_late(edit map, scale.step(step))
    expect refusal == model.lateness(step).map(late => scale.late(late))
    if refusal is none { model.apply(step) } else { expect PageDisk.counts.writes == writes }

    if rng.below(4) == 0 { map = WallMap.open() }
    expect map.survey_count == count + u64(Int(refusal is none))
    expect_all_as_model(map, model, day, scale)
    for _ in 0..5 {
      cells = model.any_window(edit rng)
      expect_as_model(map, model, cells, first_day + rng.below(10), scale)

      // It reads the two headers, and at most two leaves.
      reads = PageDisk.counts.reads
      _ = map.thinnest(scale.stretch(cells))
      expect 2 <= PageDisk.counts.reads - reads <= 4
    }
  }

  for expected in model.readings(model.whole()).map(found => scale.reading(found)) {
    expect map.reading_at(expected.stretch.start) == expected
    expect map.reading_at(expected.stretch.end - 1) == expected
  }

  expect_no_page_lost(edit map)
}
