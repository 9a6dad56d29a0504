// Which pages a commit may write: those that the committed tree doesn't use.
//
// None of this is saved. Opening a map works it out from the tree, so a commit has no free list to
// write, and a power cut can't leak a page.

import bitset { BitSet }
import ../disk { PageNumber }
import ./header { first_tree_page }
import ./node { Node, times_used }
import ./problem { Problem }

pub type Space {
  pub readonly page_count: u32,
  // This page and all those after it are free.
  first_untouched: PageNumber,
  free: List<PageNumber>,
  // Subtrees that earlier commits cut off, whose pages aren't in `free` yet.
  detached: List<Node> = [],
  pending: Pending = Pending {},
}

// What the commit in progress has done. The pages that it gives up are still part of the committed
// tree, so nothing may write them until it has finished.
type Pending {
  taken: List<PageNumber> = [],
  retired: List<PageNumber> = [],
  detached: List<Node> = [],
}

// Whether a tree may use this page at all.
pub spec fn Space.has_page(self, page: PageNumber) -> Bool { first_tree_page <= page < @page_count }

// How many times `allocate` could hand out this page. Each of these three is a count, so that a
// claim can rule out both a page that's listed twice and one that's lost.
pub spec fn Space.times_spare(self, page: PageNumber) -> Int {
  claim result >= 0

  @free.count_of(page) + times_used(@detached, page) + Int(@first_untouched <= page < @page_count)
}

pub spec fn Space.times_taken(self, page: PageNumber) -> Int {
  claim result >= 0

  @pending.taken.count_of(page)
}

pub spec fn Space.times_given_up(self, page: PageNumber) -> Int {
  claim result >= 0

  @pending.retired.count_of(page) + times_used(@pending.detached, page)
}

// Whether no commit is in progress.
pub spec fn Space.is_idle(self) -> Bool {
  @pending.taken.is_empty() and @pending.retired.is_empty() and @pending.detached.is_empty()
}

// Whether this is later in the same commit: the only change to the spare pages is that some have
// been taken.
pub spec fn Space.follows(self, earlier: Space) -> Bool {
  @page_count == earlier.page_count and every page: PageNumber {
    @times_spare(page) <= earlier.times_spare(page)
      and @times_spare(page) + @times_taken(page)
        == earlier.times_spare(page) + earlier.times_taken(page)
  }
}

// `used` has the pages of the committed tree.
pub fn Space.new(page_count: u32, used: BitSet) -> Space {
  claim result.page_count == page_count and result.is_idle()
  claim if every page in used.list() { first_tree_page <= page < page_count } {
    every page: PageNumber {
      result.times_spare(page) == Int(result.has_page(page) and not used.has(page))
    }
  }

  first_untouched = if used.list().last() is some(last) { u32(last + 1) } else { first_tree_page }
  var free = List<PageNumber>()
  for page in reverse first_tree_page..first_untouched {
    invariant every other: PageNumber {
      free.count_of(other) == Int(page <= other < first_untouched and not used.has(other))
    }

    if not used.has(page) { free.push(page) }
  }

  Space { page_count, first_untouched, free }
}

pub fn Space.free_pages(self) -> Int { @free.size + Int(@page_count) - @first_untouched }

pub fn Space.detached_subtrees(self) -> Size { @detached.size }

// Takes a page for the commit in progress. It prefers one that has been used before.
pub fn Space.allocate(edit self) -> PageNumber fails Problem {
  claim @follows(old self)
  claim every page: PageNumber {
    @times_spare(page) == (old self).times_spare(page) - Int(succeeds and result == page)
      and @times_given_up(page) == (old self).times_given_up(page)
  }

  // The disk is full only if no page is spare, not even in a detached subtree.
  claim if fails {
    every page: PageNumber { (old self).times_spare(page) == 0 }
  }

  if @free.is_empty() { _ = @free_detached(1) }
  page = @free.pop() else @take_untouched()
  @pending.taken.push(page)
  page
}

// Gives up a page that has been rewritten. Its children live on.
pub fn Space.retire(edit self, page: PageNumber) {
  claim @follows(old self)
  claim every other: PageNumber {
    @times_spare(other) == (old self).times_spare(other)
      and @times_given_up(other) == (old self).times_given_up(other) + Int(other == page)
  }

  @pending.retired.push(page)
}

// Gives up a whole subtree, without looking inside it.
pub fn Space.detach(edit self, take subtree: Node) {
  claim @follows(old self)
  claim every page: PageNumber {
    @times_spare(page) == (old self).times_spare(page)
      and @times_given_up(page) == (old self).times_given_up(page) + subtree.times_used(page)
  }

  @pending.detached.push(subtree)
}

// Call this once the new header is durable.
pub fn Space.finish_commit(edit self) {
  claim @page_count == old @page_count and @is_idle()
  claim every page: PageNumber {
    @times_spare(page) == (old self).times_spare(page) + (old self).times_given_up(page)
  }

  pending = replace(edit @pending, Pending {})
  @free.extend(pending.retired)
  @detached.extend(pending.detached)
}

// Gives back the pages that were taken, to be handed out again in the same order. So a map's first
// saved survey always starts at the first tree page, where `blank.is_blank` will find it.
pub fn Space.abandon_commit(edit self) {
  claim @page_count == old @page_count and @is_idle()
  claim every page: PageNumber {
    @times_spare(page) == (old self).times_spare(page) + (old self).times_taken(page)
  }

  pending = replace(edit @pending, Pending {})
  @free.extend(pending.taken.reversed())
}

// Frees up to `limit` pages of the detached subtrees, and returns how many it freed.
pub fn Space.free_detached(edit self, limit: Size) -> Size {
  claim identical(self, Space { ..old self, free: @free, detached: @detached })
  claim every page: PageNumber { @times_spare(page) == (old self).times_spare(page) }
  claim @free.size == old @free.size + result and result <= limit
  claim result == limit or @detached.is_empty()

  for freed in 0..limit {
    invariant every page: PageNumber { @times_spare(page) == (old self).times_spare(page) }

    subtree = @detached.pop() else return freed
    @free.push(subtree.link.page)
    if subtree.children is some(children) { @detached.extend(children.value) }
  }

  limit
}

fn Space.take_untouched(edit self) -> PageNumber fails Problem {
  if @first_untouched >= @page_count { fail :disk_full }
  @first_untouched += 1
  @first_untouched - 1
}
