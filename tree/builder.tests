import bitset { BitSet }
import ../disk { PageDisk }
import ../simulated_disk { SimulatedDisk }
import ./helpers { audit, count_pages, reading, stripes }
import ./stretch { Reading }

with PageDisk = SimulatedDisk(1000, 256)

fn build(readings: [Reading], last: Node?, edit space: Space) -> Node {
  var builder = Builder(:thicknesses, 256)
  for each_reading in readings {
    builder.add_entry(Entry.of_reading(each_reading), edit space)
  }

  if last is some(subtree) { builder.add_subtree(subtree, edit space) }
  builder.finish(edit space) else panic("something was added")
}

test "readings are packed into full pages, and each page is written once" {
  (count, pages) = each((1, 1), (12, 1), (13, 3), (60, 6), (61, 9), (300, 31), (301, 35))
  var space = Space(1000, BitSet())
  root = build(stripes(count), none, edit space)
  expect audit(root) == stripes(count)
  expect count_pages(root) == pages and PageDisk.counts.writes == pages
}

test "neighbors are joined if they touch and are equally thick" {
  var space = Space(1000, BitSet())
  readings = [reading(0, 1, 5), reading(1, 3, 5), reading(4, 5, 5), reading(5, 6, 7)]
  expect audit(build(readings, none, edit space))
    == [reading(0, 3, 5), reading(4, 5, 5), reading(5, 6, 7)]
}

test "a subtree is reused, with any number of readings before it" {
  before = each(0..80)
  all = stripes(before + 300)
  var space = Space(1000, BitSet())
  subtree = build(all[before..], none, edit space)
  root = build(all[..before], subtree, edit space)
  expect audit(root) == all

  // The subtree took 31 pages. Each of its three levels may split on the left, under a new root.
  expect PageDisk.counts.writes - 31 <= before / 6 + 3 * 2 + 1
  space.finish_commit()
  expect space.free_pages() == 998 - count_pages(root)
}
