// A crash-safe map from distance along a pipeline to wall thickness, and the day it was measured.
//
// Each survey overwrites the stretches that it covers, trims those that it covers in part, and is
// joined with equal neighbors. The map is kept in copy-on-write trees on a PageDisk, which the
// caller provides around every call, as in `with PageDisk = SimulatedDisk(1000) { … }`.

pub module

import bitset { BitSet }
import ./disk { PageDisk, PageNumber, PageSize }
import ./tree/blank
import ./tree/commit { commit_header }
import ./tree/copies
import ./tree/days { are_days_of, are_overdue_of, is_first_late, is_late_at, is_redated }
import ./tree/entry { Entry }
import ./tree/header { Header, Root }
import ./tree/line {
  are_gaps_of, is_covered, is_erasure, is_joined, is_lower, is_sound_root, line_of_root,
}
import ./tree/node { Leaves, Node, disk_holds, times_used_by }
import ./tree/overwrite
import ./tree/patch { Patch }
import ./tree/problem
import ./tree/query
import ./tree/recovery
import ./tree/space { Space }
import ./tree/stretch
import ./tree/survey { Survey, is_overwrite }

pub type Stretch = stretch.Stretch
pub type Thickness = stretch.Thickness
pub type Reading = stretch.Reading
pub type Day = days.Day
pub type Surveyed = days.Surveyed
pub type Overlap = survey.Overlap
pub type Late = days.Late
pub type Problem = problem.Problem

pub const everywhere: Stretch = stretch.everywhere

// What one commit does to a map.
type Change = survey(Survey, Day?) | erasure(Stretch)

// It's unique because a copy would hand out pages that the original is using.
pub unique type WallMap {
  page_size: PageSize,
  root: Node?,
  // The tree of days, which a dated survey starts.
  day_root: Node?,
  // Whether one has ever been committed, even if its days have been erased since.
  is_dated: Bool,
  space: Space,
  // How many surveys have been committed, erasures included. After `in_doubt`, the count in the
  // reopened map says whether that survey was.
  pub readonly survey_count: u64,
  // The disk may hold a later tree than `root`.
  is_stale: Bool = false,
}
  // Each page after the header is either in a tree or spare, and only once.
  claim every page: PageNumber {
    times_used_by(@root, page) + times_used_by(@day_root, page) + @space.times_spare(page)
      == Int(@space.has_page(page))
  }

  claim @space.is_idle()
  claim @is_dated or @day_root is none

  // Nothing lets the version from before there were days back in.
  claim every pub method {
    if old @is_dated { @is_dated }
  }

  // The rest are the rules of a commit. They're proved of `record`, `record_dated` and `erase`, and
  // of any public method that's added to edit the map. `free_detached` is left out of those that
  // need a call that can fail.

  // A change is counted only once its header is durable, and that header names the new trees.
  claim every pub method {
    if succeeds and @survey_count != old @survey_count { commit_header returned _ }
  }

  claim every pub method {
    if succeeds {
      every commit_header(saved, _) returned _ { saved == @as_header() }
    }
  }

  // The pages that it replaces are given up only once its header is durable.
  claim every pub method {
    before Space.finish_commit(_) { commit_header returned _ }
  }

  // A power cut may spoil the copy of the header that's being written, so both have to be whole.
  claim every pub method {
    before commit_header(_, _) { (old self).was_cleared_to_commit() }
  }

  // It never writes a page of a committed tree.
  claim every pub method {
    before PageDisk.write(page, _) {
      times_used_by(old @root, page) == 0 and times_used_by(old @day_root, page) == 0
    }
  }

  // One that fails leaves the open map as it was.
  claim every pub method {
    if fails {
      identical(@root, old @root)
        and identical(@day_root, old @day_root)
        and @is_dated == old @is_dated
        and @survey_count == old @survey_count
    }
  }

  // One that may be on the disk is never reported as refused, and leaves the map stale.
  claim every pub method except [free_detached] {
    if fails and (commit_header returned _ or commit_header failed :in_doubt) {
      fails Problem.in_doubt
    }
  }

  claim every pub method except [free_detached] {
    if fails Problem.in_doubt { @is_stale }
  }

  // A stale map refuses every commit, stays stale and writes nothing.
  claim every pub method except [free_detached] {
    if old @is_stale { fails }
  }

  claim every pub method {
    if old @is_stale { @is_stale and PageDisk.write never called }
  }

// The map's readings, if these are the leaves on its disk.
spec fn WallMap.scan(self, leaves: Leaves) -> [Entry] { line_of_root(@root, leaves) }

// Whether these could be the map's leaves: each is what the link to it says, and equal neighbors
// are joined. An empty map fits any, and `record` keeps a map fitting.
spec fn WallMap.fits(self, leaves: Leaves) -> Bool {
  is_sound_root(@root, leaves) and is_joined(@scan(leaves))
}

// What a scan of the tree of days would find.
spec fn WallMap.stamps(self, leaves: Leaves) -> [Entry] { line_of_root(@day_root, leaves) }

// Whether they fit the tree of days too, and only surveyed positions have a day.
spec fn WallMap.fits_days(self, leaves: Leaves) -> Bool {
  @fits(leaves)
    and is_sound_root(@day_root, leaves)
    and is_joined(@stamps(leaves))
    and are_days_of(@stamps(leaves), @scan(leaves))
}

// Whether this is the map that a survey makes of `earlier`: each position of the survey has its
// reading and its day, every other is as it was, and equal neighbors are joined.
spec fn WallMap.has_recorded(
  self,
  readings: [Reading],
  day: Day?,
  earlier: WallMap,
  leaves: Leaves,
) -> Bool {
  (if earlier.fits(leaves) {
    @fits(leaves) and is_overwrite(@scan(leaves), readings, earlier.scan(leaves))
  })
    and if earlier.fits_days(leaves) {
      @fits_days(leaves) and is_redated(@stamps(leaves), readings, day, earlier.stamps(leaves))
    }
}

// What `check_can_answer` looks for: this call has found that a copy of the header still names this
// map's trees, and that neither shows a later survey.
spec fn WallMap.was_cleared_to_answer(self) -> Bool {
  copies.was_found(@as_header())
    and copies.showed_no_more_than(header.primary_page, @survey_count)
    and copies.showed_no_more_than(header.mirror_page, @survey_count)
}

// What `check_can_commit` looks for: this call has found that both copies name this map's trees.
spec fn WallMap.was_cleared_to_commit(self) -> Bool {
  copies.was_found_on(header.primary_page, @as_header())
    and copies.was_found_on(header.mirror_page, @as_header())
}

// The only reasons for a query to fail.
spec fn WallMap.had_to_fail(self) -> Bool {
  @is_stale
    or copies.is_current(@as_header()) returned false
    or copies.is_current failed _
    or node.read_leaf failed _
}

spec fn was_disk_found_blank() -> Bool {
  any PageDisk.shape() returned shape { blank.was_found_blank(shape) }
}

// Makes an empty map on a blank disk.
pub fn WallMap.create() -> WallMap fails Problem uses disk.PageDisk {
  claim if succeeds {
    result.root is none and result.day_root is none and commit_header(Header {}) returned _
  }

  claim before PageDisk.write(_, _) { was_disk_found_blank() }

  shape = PageDisk.shape()
  if not blank.is_blank(shape) { fail :not_blank }
  if shape.page_count < header.first_tree_page { fail :disk_full }
  blank.clear_primary(shape.page_size)
  commit_header(Header {}, shape.page_size)
  WallMap {
    page_size: shape.page_size,
    root: none,
    day_root: none,
    is_dated: false,
    space: Space(shape.page_count, BitSet()),
    survey_count: 0,
  }
}

// Opens the map on the disk, as of its last commit. This is also all that a power cut calls for.
// It reads every branch, and no leaf.
pub fn WallMap.open() -> WallMap fails Problem uses disk.PageDisk {
  claim if succeeds {
    last recovery.recover returned saved and saved == result.as_header()
  }

  claim if fails Problem.no_map { was_disk_found_blank() }

  shape = PageDisk.shape()
  current = recovery.recover(shape)
  var used = BitSet(), root: Node? = none, day_root: Node? = none
  if current.root is some(top) {
    root = node.load(top.link, top.height, :thicknesses, shape, edit used)
  }

  if current.days is some(top) {
    day_root = node.load(top.link, top.height, :days, shape, edit used)
  }

  WallMap {
    page_size: shape.page_size,
    root,
    day_root,
    is_dated: current.is_dated,
    space: Space(shape.page_count, used),
    survey_count: current.survey_count,
  }
}

// Commits a survey: all of its readings, or none. They may come in any order. Once this returns,
// they're durable. If it fails with anything but `in_doubt`, the map is as it was. What it
// covers is left undated, whatever day that had.
pub fn WallMap.record(edit self, take readings: List<Reading>) fails Overlap | Problem
    uses disk.PageDisk {
  claim every leaves: Leaves {
    if succeeds and disk_holds(leaves) { @has_recorded(readings, none, old self, leaves) }
  }

  claim if succeeds {
    @survey_count == old @survey_count + Int(not readings.is_empty())
  }

  checked = Survey(readings)
  @check_can_commit()
  if not checked.readings.is_empty() { @commit(:survey(checked, none)) }
}

// Commits a survey as `record` does, and gives each position that it covers this day. It's
// refused whole if any of them has a later day.
pub fn WallMap.record_dated(edit self, take readings: List<Reading>, day: Day)
    fails Overlap | Late | Problem uses disk.PageDisk {
  claim every leaves: Leaves {
    if succeeds and disk_holds(leaves) { @has_recorded(readings, day, old self, leaves) }
  }

  // It never replaces a reading from a later day, and is called late only if it would.
  claim every leaves: Leaves {
    if succeeds and disk_holds(leaves) and (old self).fits_days(leaves) {
      every position: Int {
        not is_late_at(position, readings, day, (old self).stamps(leaves))
      }
    }
  }

  claim every leaves: Leaves {
    if fails Late(late) and disk_holds(leaves) and (old self).fits_days(leaves) {
      is_first_late(late, readings, day, (old self).stamps(leaves))
    }
  }

  claim if fails Late(_) { PageDisk.write never called and not @is_stale }
  claim if succeeds and not (old readings).is_empty() { @is_dated }

  claim if succeeds {
    @survey_count == old @survey_count + Int(not readings.is_empty())
  }

  checked = Survey(readings)
  @check_can_commit()
  if days.lateness(checked, day, @day_root, @page_size) is some(late) { fail late }
  if not checked.readings.is_empty() { @commit(:survey(checked, day)) }
}

// Removes the readings in `stretch`, and their days, and leaves a gap. It's committed as a survey
// is, fails in the same ways, and counts as one even if there's nothing to remove.
pub fn WallMap.erase(edit self, stretch: Stretch) fails Problem uses disk.PageDisk {
  // No position of the stretch has a reading or a day, and every other is as it was.
  claim every leaves: Leaves {
    if succeeds and disk_holds(leaves) and (old self).fits(leaves) {
      @fits(leaves) and is_erasure(@scan(leaves), stretch, (old self).scan(leaves))
    }
  }

  claim every leaves: Leaves {
    if succeeds and disk_holds(leaves) and (old self).fits_days(leaves) {
      @fits_days(leaves) and is_erasure(@stamps(leaves), stretch, (old self).stamps(leaves))
    }
  }

  // Starting over leaves no tree, so every page is spare.
  claim every leaves: Leaves {
    if succeeds and stretch == everywhere and disk_holds(leaves) and (old self).fits_days(leaves) {
      @root is none and @day_root is none
    }
  }

  claim if succeeds { @survey_count == old @survey_count + 1 }

  @check_can_commit()
  @commit(:erasure(stretch))
  prove every leaves: Leaves {
    if disk_holds(leaves) and (old self).fits_days(leaves) {
      is_erasure(@scan(leaves), stretch, (old self).scan(leaves))
        and is_erasure(@stamps(leaves), stretch, (old self).stamps(leaves))
    }
  }
}

// Returns the thinnest reading in `window`, trimmed to it, or none if it's all unsurveyed. Of
// several that are equally thin, it's the first.
pub fn WallMap.thinnest(self, window: Stretch = everywhere) -> Reading? fails Problem
    uses disk.PageDisk {
  claim if fails { @had_to_fail() }
  claim if succeeds { @was_cleared_to_answer() }
  claim every leaves: Leaves {
    in_window = @scan(leaves).filter(entry => entry.stretch.overlaps(window))
    if succeeds and disk_holds(leaves) and @fits(leaves) {
      if result is some(spot) {
        any first in in_window {
          spot == Reading { stretch: first.stretch, thickness: first.value }.trimmed_to(window)
            and every other in in_window { not is_lower(other, first) }
        }
      } else {
        in_window.is_empty()
      }
    }
  }

  found = try query.lowest(try @current_root(), window, @page_size)
  found.as_reading().trimmed_to(window)
}

// Returns the stretches of `window` that have no reading, in order.
pub fn WallMap.gaps(self, window: Stretch) -> List<Stretch> fails Problem uses disk.PageDisk {
  claim if fails { @had_to_fail() }
  claim if succeeds { @was_cleared_to_answer() }
  claim every leaves: Leaves {
    if succeeds and disk_holds(leaves) and @fits(leaves) {
      are_gaps_of(result, @scan(leaves), window)
    }
  }

  root = @current_root() else return [window]
  query.gaps(root, window, @page_size)
}

// Returns the surveyed stretches of `window` in order, trimmed to it, each with its day. Neighbors
// that touch and have the same day, or are both undated, are one stretch.
pub fn WallMap.days(self, window: Stretch = everywhere) -> List<Surveyed> fails Problem
    uses disk.PageDisk {
  claim if succeeds { @was_cleared_to_answer() }

  days.list(@day_root, @gaps(window), window, @page_size)
}

// Returns the stretches of `window` that have no reading from `day` or later, in order: those that
// are older, undated, erased or never surveyed.
pub fn WallMap.overdue(self, window: Stretch, day: Day) -> List<Stretch> fails Problem
    uses disk.PageDisk {
  claim if fails { @had_to_fail() }
  claim if succeeds { @was_cleared_to_answer() }
  claim every leaves: Leaves {
    if succeeds and disk_holds(leaves) and @fits_days(leaves) {
      are_overdue_of(result, @stamps(leaves), window, day)
    }
  }

  // Pipe that has never been surveyed never passes for inspected.
  claim every leaves: Leaves {
    if succeeds and disk_holds(leaves) and @fits_days(leaves) {
      every position in window.start..window.end {
        is_covered(@scan(leaves), position) or result.any(found => found.has(position))
      }
    }
  }

  @check_can_answer()
  day_root = @day_root else return [window]
  days.overdue(day_root, window, day, @page_size)
}

// Returns the reading that has this position, with the whole of its stretch.
pub fn WallMap.reading_at(self, position: Int) -> Reading? fails Problem uses disk.PageDisk {
  claim if succeeds { @was_cleared_to_answer() }

  root = try @current_root()
  window = Stretch(position, try position.checked_add(1))
  var found: Reading? = none
  query.each_entry(root, window, @page_size, entry => found = entry.as_reading())
  found
}

// Visits the readings in `window` in order, trimmed to it. It stops if `visit` fails.
pub fn WallMap.each_reading<E>(self, window: Stretch, visit: fn(Reading) fails E) fails E | Problem
    uses disk.PageDisk {
  claim if succeeds { @was_cleared_to_answer() }

  root = @current_root() else return
  query.each_entry(root, window, @page_size, entry => visit(entry.as_reading().trimmed_to(window)))
}

// Returns the readings in `window` in order, trimmed to it.
pub fn WallMap.readings(self, window: Stretch = everywhere) -> List<Reading> fails Problem
    uses disk.PageDisk {
  claim if succeeds { @was_cleared_to_answer() }

  var found = List<Reading>()
  @each_reading(window, reading => found.push(reading))
  found
}

// Frees up to `max_pages` pages of the subtrees that surveys have detached, and returns how many it
// freed. This is for idle moments, and is never required: `record` frees what it needs.
pub fn WallMap.free_detached(edit self, max_pages: Size) -> Size { @space.free_detached(max_pages) }

// How many pages are free, not counting those of detached subtrees.
pub fn WallMap.free_pages(self) -> Int { @space.free_pages() }

// How many detached subtrees are waiting to be freed.
pub fn WallMap.detached_subtrees(self) -> Size { @space.detached_subtrees() }

fn WallMap.current_root(self) -> read Node? fails Problem {
  @check_can_answer()
  @root
}

// A query needs one copy of the header to match, and neither to be ahead. If another WallMap has
// committed, our summaries are out of date, and our leaves may be gone.
fn WallMap.check_can_answer(self) fails Problem {
  if @is_stale or not copies.is_current(@as_header(), @page_size) { fail :must_reopen }
}

// A commit needs both copies of the header to match. If another WallMap has committed, or this is
// another disk, our free pages may be in use. If a copy is damaged, `open` has to mend it before a
// commit puts the other at risk.
fn WallMap.check_can_commit(edit self) fails Problem {
  if @is_stale or not copies.is_mirrored(@as_header(), @page_size) {
    @is_stale = true
    fail :must_reopen
  }
}

// One header names both trees, so a thickness is never committed without its day.
fn WallMap.commit(edit self, change: Change) fails Problem {
  claim every leaves: Leaves {
    if succeeds and disk_holds(leaves) and change is :survey(checked, day) {
      @has_recorded(checked.readings, day, old self, leaves)
    }
  }

  {
    (root, day_root) = match change {
      :survey(checked, day) => (
        overwrite.apply(Patch.measured(checked), @root, :thicknesses, @page_size, edit @space),
        days.record(checked, day, @day_root, @page_size, edit @space),
      )
      :erasure(erased) => (
        overwrite.apply(Patch.erasing([erased]), @root, :thicknesses, @page_size, edit @space),
        days.erase(erased, @day_root, @page_size, edit @space),
      )
    }

    is_dated = @is_dated or change is :survey(_, some(_))
    commit_header(header_for(root, day_root, is_dated, @survey_count + 1), @page_size)
    @root = root
    @day_root = day_root
    @is_dated = is_dated
    @survey_count += 1
    @space.finish_commit()
  } catch e {
    if e is :in_doubt { @is_stale = true }
    @space.abandon_commit()
    fail e
  }
}

fn WallMap.as_header(self) -> Header { header_for(@root, @day_root, @is_dated, @survey_count) }

fn header_for(root: Node?, day_root: Node?, is_dated: Bool, survey_count: u64) -> Header {
  Header { survey_count, root: root.map(root_for), days: day_root.map(root_for), is_dated }
}

fn root_for(top: Node) -> Root { Root { link: top.link, height: top.height } }
