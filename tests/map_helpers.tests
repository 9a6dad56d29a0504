// Helpers for the tests of a whole map. Those that the tree's tests need too are in
// tree/helpers.tests.

import ../disk { PageDisk }
import ../simulated_disk { SimulatedDisk }
import ../tree/helpers { reading, stripes }
import ../tree/model { Model, Step }
import ../wallmap { Day, Late, Overlap, Problem, Reading, Stretch, WallMap, everywhere }
import ./scale { Scale }

// The disk around it, except that each sync fails once `syncs_left` have gone through.
pub data FailingSync { syncs_left: Size }

pub FailingSync is PageDisk {
  forward shape, read, write

  fn sync(edit self) -> PageDisk.sync {
    if @syncs_left == 0 { return :failed }
    @syncs_left -= 1
    PageDisk.sync()
  }
}

pub fn record(edit map: WallMap, survey: [Reading], day: Day?) {
  if day is some(known) { map.record_dated(survey, known) } else { map.record(survey) }
}

pub fn take_step(edit map: WallMap, step: Step) {
  match step {
    :survey(readings, day) => record(edit map, readings, day)
    :erasure(stretch) => map.erase(stretch)
  }
}

// Returns why the step was refused as late, or none if it was taken. Any other failure is passed
// on.
pub fn take_step_unless_late(edit map: WallMap, step: Step) -> Late? {
  take_step(edit map, step) catch Late(late) { return late }
  none
}

// Opens the map and takes a step. Returns the failure, if there is one.
pub fn attempt(step: Step, edit disk: SimulatedDisk) -> Problem? {
  with PageDisk = edit disk {
    {
      var map = WallMap.open()
      take_step(edit map, step)
      none
    } catch Problem(problem) {
      problem
    }
  }
}

// Returns a disk of 256-byte pages whose map has taken these steps, which the model takes too.
pub fn disk_after(steps: [Step], page_count: u32, edit model: Model) -> SimulatedDisk {
  var disk = SimulatedDisk(page_count, 256)
  with PageDisk = edit disk {
    var map = WallMap.create()
    for step in steps {
      take_step(edit map, step)
      model.apply(step)
    }
  }

  disk
}

// Two surveys that make a map of four levels, whose next commit has to use pages that the last one
// gave up.
pub fn run_and_repair() -> List<Step> {
  [:survey(stripes(400), none), :survey([reading(101, 141, 9)], none)]
}

// Returns a disk that has had those two surveys, and its model.
pub fn surveyed_disk() -> (SimulatedDisk, Model) {
  var model = Model(800)
  disk = disk_after(run_and_repair(), 400, edit model)
  (disk, model)
}

// Whether the map has counted the last survey or erasure, which has to be what the call reported.
pub fn was_saved(map: WallMap, problem: Problem?, count_before: u64) -> Bool {
  is_saved = map.survey_count == count_before + 1
  expect is_saved or map.survey_count == count_before
  expect problem == :in_doubt or is_saved == (problem is none)
  is_saved
}

// Checks that a step is all there or not there at all, in line with what the call reported, and
// brings the model up to date.
pub fn expect_whole(
  map: WallMap,
  step: Step,
  problem: Problem?,
  count_before: u64,
  edit model: Model,
  due: Day = 0,
) {
  if was_saved(map, problem, count_before) { model.apply(step) }
  expect_all_as_model(map, model, due)
}

// Compares every query with the model, asking what's overdue for the day `due`. A query that fails
// passes its failure on, once those before it have been compared.
pub fn expect_as_model(
  map: WallMap,
  model: Model,
  cells: Stretch,
  due: Day,
  scale: Scale = :plain,
) {
  window = scale.stretch(cells)
  thinnest = map.thinnest(window)
  expect thinnest == model.thinnest(cells).map(found => scale.reading(found))
  gaps = map.gaps(window)
  expect gaps == model.gaps(cells).map(gap => scale.stretch(gap))
  readings = map.readings(window)
  expect readings == model.readings(cells).map(found => scale.reading(found))
  first = map.reading_at(window.start)
  expect first == model.reading_at(cells.start).map(found => scale.reading(found))
  days = map.days(window)
  expect days == model.days(cells).map(found => scale.surveyed(found))
  overdue = map.overdue(window, due)
  expect overdue == model.overdue(cells, due).map(found => scale.stretch(found))
}

// Compares the whole model, and expects the map to have nothing beyond it.
pub fn expect_all_as_model(map: WallMap, model: Model, due: Day = 0, scale: Scale = :plain) {
  whole = scale.stretch(model.whole())
  expect_as_model(map, model, model.whole(), due, scale)
  expect map.thinnest() == map.thinnest(whole)
  expect map.readings() == map.readings(whole) and map.days() == map.days(whole)
}

// Checks that every page which isn't in use can be freed, and then that starting over frees the
// rest.
pub fn expect_no_page_lost(edit map: WallMap) {
  page_count = PageDisk.shape().page_count
  _ = map.free_detached(page_count)
  expect map.free_pages() == WallMap.open().free_pages()

  map.erase(everywhere)
  _ = map.free_detached(page_count)
  expect map.free_pages() == page_count - 2
}

pub fn expect_queries_fail(map: WallMap, problem: Problem) {
  expect map.thinnest() fails problem
  expect map.gaps(everywhere) fails problem
  expect map.readings() fails problem
  expect map.each_reading(everywhere, _ => panic("a reading was visited")) fails problem
  for position in [15, 450] { expect map.reading_at(position) fails problem }
  expect map.days() fails problem
  expect map.overdue(everywhere, 0) fails problem
}

// Returns a call's failure as it's printed, or none if it succeeds.
pub fn failure_of<T>(call: fn() -> T fails Overlap | Late | Problem) -> Text? {
  _ = call() catch failure { return "{failure}" }
  none
}
