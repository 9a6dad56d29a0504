// Which pages a commit may write: those that the committed tree doesn't use.
//
// None of this is saved. Opening a map works it out from the tree, so a commit has no free list to
// write, and a power cut can't leak a page.

import bitset { BitSet }
import ../disk { PageNumber }
import ./header { first_tree_page }
import ./node { Node }
import ./problem { Problem }

pub type Space {
  page_count: u32,
  // This page and all those after it are free.
  first_untouched: PageNumber,
  free: List<PageNumber>,
  // Subtrees that earlier commits cut off, whose pages aren't in `free` yet.
  detached: List<Node> = [],
  pending: Pending = Pending {},
}

// What the commit in progress has done. The pages that it gives up are still part of the committed
// tree, so nothing may write them until it has finished.
type Pending {
  taken: List<PageNumber> = [],
  retired: List<PageNumber> = [],
  detached: List<Node> = [],
}

// `used` has the pages of the committed tree.
pub fn Space.new(page_count: u32, used: BitSet) -> Space {
  first_untouched = if used.last() is some(last) { u32(last + 1) } else { first_tree_page }
  var free = List<PageNumber>()
  for page in reverse first_tree_page..first_untouched {
    if not used.has(page) { free.push(page) }
  }

  Space { page_count, first_untouched, free }
}

pub fn Space.free_pages(self) -> Int { @free.size + Int(@page_count) - @first_untouched }

pub fn Space.detached_subtrees(self) -> Size { @detached.size }

// Takes a page for the commit in progress. It prefers one that has been used before.
pub fn Space.allocate(edit self) -> PageNumber fails Problem {
  if @free.is_empty() { _ = @free_detached(1) }
  page = @free.pop() else @take_untouched()
  @pending.taken.push(page)
  page
}

// Gives up a page that has been rewritten. Its children live on.
pub fn Space.retire(edit self, page: PageNumber) { @pending.retired.push(page) }

// Gives up a whole subtree, without looking inside it.
pub fn Space.detach(edit self, take subtree: Node) { @pending.detached.push(subtree) }

// Call this once the new header is durable.
pub fn Space.finish_commit(edit self) {
  pending = replace(edit @pending, Pending {})
  @free.extend(pending.retired)
  @detached.extend(pending.detached)
}

pub fn Space.abandon_commit(edit self) {
  pending = replace(edit @pending, Pending {})
  @free.extend(pending.taken)
}

// Frees up to `limit` pages of the detached subtrees, and returns how many it freed.
pub fn Space.free_detached(edit self, limit: Size) -> Size {
  for freed in 0..limit {
    subtree = @detached.pop() else return freed
    @free.push(subtree.link.page)
    if subtree.children is some(children) { @detached.extend(children.value) }
  }

  limit
}

fn Space.take_untouched(edit self) -> PageNumber fails Problem {
  if @first_untouched >= @page_count { fail :disk_full }
  @first_untouched += 1
  @first_untouched - 1
}
