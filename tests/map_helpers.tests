// Helpers for the tests of a whole map. Those that the tree's tests need too are in
// tree/helpers.tests.

import ../tree/model { Model }
import ../wallmap { Day, Problem, Reading, Stretch, WallMap, everywhere }

pub fn record(edit map: WallMap, survey: [Reading], day: Day?) {
  if day is some(known) { map.record_dated(survey, known) } else { map.record(survey) }
}

// Whether the map has counted the last survey or erasure, which has to be what the call reported.
pub fn was_saved(map: WallMap, problem: Problem?, count_before: u64) -> Bool {
  is_saved = map.survey_count == count_before + 1
  expect is_saved or map.survey_count == count_before
  expect problem == :in_doubt or is_saved == (problem is none)
  is_saved
}

// Compares every query with the model, asking what's overdue for the day `due`. A query that fails
// passes its failure on, once those before it have been compared.
pub fn expect_as_model(map: WallMap, model: Model, window: Stretch, due: Day) {
  thinnest = map.thinnest(window)
  expect thinnest == model.thinnest(window)
  gaps = map.gaps(window)
  expect gaps == model.gaps(window)
  readings = map.readings(window)
  expect readings == model.readings(window)
  first = map.reading_at(window.start)
  expect first == model.reading_at(window.start)
  days = map.days(window)
  expect days == model.days(window)
  overdue = map.overdue(window, due)
  expect overdue == model.overdue(window, due)
}

// Does the same for the whole model, and expects the map to have nothing beyond it.
pub fn expect_all_as_model(map: WallMap, model: Model, due: Day = 0) {
  expect_as_model(map, model, model.whole(), due)
  (thinnest, readings, days) = (map.thinnest(), map.readings(), map.days())
  expect thinnest == model.thinnest(model.whole())
  expect readings == model.readings(model.whole())
  expect days == model.days(model.whole())
}

pub fn expect_queries_fail(map: WallMap, problem: Problem) {
  expect map.thinnest() fails problem
  expect map.gaps(everywhere) fails problem
  expect map.readings() fails problem
  expect map.each_reading(everywhere, _ => panic("a reading was visited")) fails problem
  expect map.reading_at(450) fails problem
  expect map.days() fails problem
  expect map.overdue(everywhere, 0) fails problem
}
