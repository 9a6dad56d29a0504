import bitset { BitSet }
import random
import ../disk { PageDisk }
import ../simulated_disk { SimulatedDisk }
import ./helpers { SmallPageSize, audit, count_pages, reading, stripes }
import ./model { Model }
import ./stretch { Reading }
import ./survey { Survey }

const page_count = 4000

with PageDisk = SimulatedDisk(page_count, 256)

fn lay(readings: [Reading], root: Node?, edit space: Space, kind: Kind = :thicknesses) -> Node {
  new_root = apply(
    Patch.measured(Survey(readings)),
    root,
    kind,
    PageDisk.shape().page_size,
    edit space,
  ) else panic("the survey isn't empty")
  space.finish_commit()
  new_root
}

fn erase(stretch: Stretch, root: Node?, edit space: Space, kind: Kind = :thicknesses) -> Node? {
  new_root = apply(Patch.erasing([stretch]), root, kind, PageDisk.shape().page_size, edit space)
  space.finish_commit()
  new_root
}

fn after(surveys: [List<Reading>]) -> List<Reading> {
  var space = Space(page_count, BitSet()), root: Node? = none
  for readings in surveys { root = lay(readings, root, edit space) }
  audit(root else panic("there was a survey"))
}

test "an older stretch is split, trimmed or replaced" {
  older: List<Reading> = [reading(10, 20, 5)]
  expect after([older, [reading(13, 15, 4)]])
    == [reading(10, 13, 5), reading(13, 15, 4), reading(15, 20, 5)]
  expect after([older, [reading(5, 12, 9), reading(18, 25, 9)]])
    == [reading(5, 12, 9), reading(12, 18, 5), reading(18, 25, 9)]
  expect after([older, [reading(10, 20, 9)]]) == [reading(10, 20, 9)]
}

test "a survey that bridges equal neighbors joins them" {
  expect after([[reading(0, 5, 7), reading(9, 12, 7)], [reading(5, 9, 7)]]) == [reading(0, 12, 7)]
}

test "neighbors are joined across the edge of a leaf or a branch" {
  edge = each(12, 60, 300)
  older = stripes(400)
  (left, right) = (older[edge - 1], older[edge])
  thickness = each(left.thickness, right.thickness)
  changed = if thickness == left.thickness { right } else { left }
  expect after([older, [Reading { ..changed, thickness }]])
    == older[..edge - 1]
      + [reading(left.stretch.start, right.stretch.end, thickness)]
      + older[edge + 1..]
}

test "readings that are added at the end, one at a time, leave full pages" {
  var space = Space(page_count, BitSet()), root: Node? = none
  for i in 0..300 { root = lay([reading(3 * i, 3 * i + 2, 1)], root, edit space) }
  expect root is some(last) and audit(last).size == 300 and count_pages(last) == 31
}

test "an erasure that leaves only the right edge leaves no root with one child" {
  // The last reading has a leaf to itself, under two branches that have no other child.
  last = reading(1000, 1001, 7)
  var space = Space(page_count, BitSet())
  root = lay(stripes(300) + [last], none, edit space)
  expect erase(Stretch(0, 700), root, edit space) is some(left)
    and audit(left) == [last]
    and count_pages(left) == 1
}

test "after any surveys, the tree is sound, agrees with the model and has lost no page" (
  seed: Int,
  kind: Kind,
) {
  audit_changes(seed, kind, has_erasures: false)
}

test "surveys and erasures keep the tree sound and lose no page, on pages of any small size" (
  seed: Int,
  kind: Kind,
  page_size: SmallPageSize,
) {
  with PageDisk = SimulatedDisk(page_count, page_size) {
    audit_changes(seed, kind, has_erasures: each(false, true))
  }
}

fn audit_changes(seed: Int, kind: Kind, has_erasures: Bool) {
  var rng = random.new(seed), model = Model(3000), space = Space(page_count, BitSet())
  var root: Node? = none
  for round in 0..24 {
    // A long run makes the tree deep. Erasures wear it down, so among them it's laid again.
    is_long_run = if has_erasures { round % 8 == 0 } else { round == 0 and rng.below(2) == 0 }
    if has_erasures and not is_long_run and rng.below(3) > 0 {
      stretch = model.any_erasure(edit rng)
      root = erase(stretch, root, edit space, kind)
      model.erase(stretch)
    } else {
      run_size = if has_erasures { 1 + rng.below(1400) } else { 1400 }
      readings = if is_long_run { stripes(run_size) } else { model.any_survey(edit rng) }
      root = lay(readings, root, edit space, kind)
      model.record(readings)
    }

    found: List<Reading> = if root is some(top) { audit(top, kind) } else { [] }
    expect found == model.readings(model.whole())

    var emptied = copy space
    _ = emptied.free_detached(page_count)
    expect emptied.free_pages() + (root.map(count_pages) else 0) == page_count - 2
  }
}
