// Laws that take several calls to state. The package's users can't import this file.

import ./tree/entry { Entry, is_ordered }
import ./tree/page { Kind, Link }
import ./tree/stretch { Stretch }

// A leaf that's written over any bytes gives back the entries that overlap a window.
pub fn leaf_reads_back(entries: [Entry], window: Stretch, edit bytes: [u8]) -> List<Entry>? {
  claim if is_ordered(entries) {
    result == entries.filter(each => each.stretch.overlaps(window))
  }

  page.encode_leaf(entries, edit bytes)
  page.decode_leaf(bytes, window)
}

// A branch that's written over any bytes gives back its links.
pub fn branch_reads_back(links: [Link], kind: Kind, edit bytes: [u8]) -> List<Link>? {
  claim result == links

  page.encode_branch(links, kind, edit bytes, link => link)
  page.decode_branch(bytes, kind)
}
