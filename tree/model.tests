// The plain version of the map: one cell for each position. It calls nothing of the package's.

import random
import ./days { Day, Late, Surveyed }
import ./stretch { Reading, Stretch, Thickness }

pub type Model { pub readonly cells: List<Thickness?>, cell_days: List<Day?> }

// One call that changes a map.
pub type Step = survey(List<Reading>, Day?) | erasure(Stretch)

// Which kinds of step a random run takes. Each has those of the one before it too.
pub type Mix = undated_surveys | dated_surveys | erasures

pub fn Model.new(length: Size) -> Model {
  Model { cells: List.filled<Thickness?>(length, none), cell_days: List.filled<Day?>(length, none) }
}

pub fn Model.record(edit self, survey: [Reading], day: Day? = none) {
  for reading in survey {
    for at in reading.stretch.start..reading.stretch.end {
      @cells[at] = reading.thickness
      @cell_days[at] = day
    }
  }
}

pub fn Model.erase(edit self, stretch: Stretch) {
  for at in max(stretch.start, 0)..min(stretch.end, @cells.size) {
    @cells[at] = none
    @cell_days[at] = none
  }
}

pub fn Model.apply(edit self, step: Step) {
  match step {
    :survey(readings, day) => @record(readings, day)
    :erasure(stretch) => @erase(stretch)
  }
}

pub fn Model.whole(self) -> Stretch { Stretch { start: 0, end: @cells.size } }

pub fn Model.readings(self, window: Stretch) -> List<Reading> {
  @equal_runs(window).filter_map(((stretch, cell)) => Reading { stretch, thickness: try cell })
}

pub fn Model.reading_at(self, position: Int) -> Reading? {
  thickness = try @cells[position]
  var start = position, end = position + 1
  while start > 0 and @cells[start - 1] == thickness { start -= 1 }
  while end < @cells.size and @cells[end] == thickness { end += 1 }
  Reading { stretch: Stretch { start, end }, thickness }
}

pub fn Model.thinnest(self, window: Stretch) -> Reading? {
  var thinnest: Reading? = none
  for reading in @readings(window) {
    if thinnest is some(known) and known.thickness <= reading.thickness { continue }
    thinnest = reading
  }

  thinnest
}

pub fn Model.gaps(self, window: Stretch) -> List<Stretch> {
  @equal_runs(window).filter(((_, cell)) => cell is none).map(((stretch, _)) => stretch)
}

pub fn Model.days(self, window: Stretch) -> List<Surveyed> {
  var found = List<Surveyed>()
  for at in window.start..window.end {
    if @cells[at] is none { continue }
    if edit found.last() is some(last) and last.stretch.end == at and last.day == @cell_days[at] {
      last.stretch = Stretch { start: last.stretch.start, end: at + 1 }
    } else {
      found.push(Surveyed { stretch: Stretch { start: at, end: at + 1 }, day: @cell_days[at] })
    }
  }

  found
}

pub fn Model.overdue(self, window: Stretch, day: Day) -> List<Stretch> {
  var found = List<Stretch>()
  for at in window.start..window.end {
    if @cell_days[at] is some(known) and known >= day { continue }
    if edit found.last() is some(last) and last.end == at {
      last = Stretch { start: last.start, end: at + 1 }
    } else {
      found.push(Stretch { start: at, end: at + 1 })
    }
  }

  found
}

pub fn Model.lateness(self, step: Step) -> Late? {
  :survey(survey, some(day)) = step else return none
  var later = List<Late>()
  for reading in survey {
    for position in reading.stretch.start..reading.stretch.end {
      if @cell_days[position] is some(known) and known > day {
        later.push(Late { position, day: known })
      }
    }
  }

  later.min_by(late => late.position)
}

fn Model.equal_runs(self, window: Stretch) -> List<(Stretch, Thickness?)> {
  var runs = List<(Stretch, Thickness?)>(), start = window.start
  for end in window.start + 1..=window.end {
    if end == window.end or @cells[end] != @cells[start] {
      runs.push((Stretch { start, end }, @cells[start]))
      start = end
    }
  }

  runs
}

// Returns a stretch of the model, which is as likely to be short as long.
pub fn Model.any_window(self, edit rng: random.Rng) -> Stretch {
  length = 1 + rng.below(min(@cells.size, 2 << rng.below(12)))
  start = rng.below(@cells.size - length + 1)
  Stretch { start, end: start + length }
}

// Returns a step of this mix. If it's a dated survey, it's on `day`.
pub fn Model.any_step(self, mix: Mix, day: Day, edit rng: random.Rng) -> Step {
  if mix is :erasures and rng.below(5) < 2 { return :erasure(@any_erasure(edit rng)) }
  is_dated = mix is not :undated_surveys and rng.below(4) > 0
  :survey(@any_survey(edit rng), if is_dated { day } else { none })
}

// Returns a stretch to erase, which often runs to one end of the model, or to both.
pub fn Model.any_erasure(self, edit rng: random.Rng) -> Stretch {
  window = @any_window(edit rng)
  start = if rng.below(4) == 0 { 0 } else { window.start }
  end = if rng.below(4) == 0 { @cells.size } else { window.end }
  Stretch { start, end }
}

// Returns a survey in any order: one reading, or many that are short or long, and touch or don't.
// There are few thicknesses, so that neighbors are often equal and the thinnest is often tied.
pub fn Model.any_survey(self, edit rng: random.Rng) -> List<Reading> {
  window = @any_window(edit rng)
  longest = [2, 2, 2, 30, 1_000_000][rng.below(5)]
  widest_hole = [0, 0, 3, 300][rng.below(4)]
  thinnest = rng.below(20)
  var survey = List<Reading>(), start = window.start
  while start < window.end {
    end = min(start + 1 + rng.below(longest), window.end)
    survey.push(Reading {
      stretch: Stretch { start, end },
      thickness: u32(thinnest + rng.below(5)),
    })

    start = end + rng.below(widest_hole + 1)
  }

  rng.shuffle(edit survey)
  survey
}
