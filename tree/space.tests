import ../disk { PageDisk }
import ../simulated_disk { SimulatedDisk }
import ./helpers { small_tree }

with PageDisk = SimulatedDisk(8, 256)

fn around_small_tree() -> Space { Space(8, BitSet.of([2, 3, 5])) }

fn Space.allocate_all(edit self) -> List<PageNumber> {
  pages = List.filled_by(@free_pages(), _ => @allocate())
  expect @allocate() fails :disk_full
  pages.sorted()
}

test "a page that's given up can't be written until the commit has finished" {
  var space = around_small_tree()
  space.retire(5)
  expect space.allocate_all() == [4, 6, 7]
  space.finish_commit()
  expect space.allocate_all() == [5]
}

test "a commit that's abandoned gives back what it took, and gives up nothing" {
  var space = around_small_tree()
  space.detach(small_tree())
  expect space.allocate_all() == [4, 6, 7]
  space.abandon_commit()
  space.finish_commit()
  expect space.allocate_all() == [4, 6, 7]
}

test "a detached subtree is freed later, on request or when a page is needed" {
  var space = around_small_tree()
  space.detach(small_tree())
  expect space.allocate_all() == [4, 6, 7]
  space.finish_commit()
  expect space.free_pages() == 0 and space.detached_subtrees() == 1

  expect space.allocate() == 5
  expect space.free_detached(1) == 1 and space.free_detached(9) == 1
  expect space.allocate_all() == [2, 3]
}
