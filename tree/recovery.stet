// Which copy of the header a map is opened from, and how the other is mended.

import ../disk { PageDisk, PageNumber, Shape }
import ./blank { is_blank, was_found_blank }
import ./copies { is_ahead_of, was_found }
import ./device { are_writes_durable }
import ./header { Header, decode, first_tree_page, mirror_page, primary_page }
import ./problem { Problem }

// Returns the current header, after mending a copy that's spoiled or behind.
pub fn recover(shape: Shape) -> Header fails Problem {
  claim if succeeds { are_writes_durable() }
  claim if fails Problem.no_map { was_found_blank(shape) }

  // It takes back no survey that a whole copy of the header has counted.
  claim if succeeds {
    device.read_page(primary_page) returned _ and device.read_page(mirror_page) returned _
  }

  claim if succeeds {
    every device.read_page(_, _) returned bytes {
      if decode(bytes) returns some(found) { found.survey_count <= result.survey_count }
    }
  }

  // It's the header on page 0, unless that's spoiled or the mirror has counted more surveys.
  claim if succeeds { was_found(result) }

  claim if succeeds {
    every device.read_page(at, _) returned bytes {
      if at == primary_page and decode(bytes) returns some(found) {
        found == result or found.survey_count < result.survey_count
      }
    }
  }

  // It writes at most one copy, and only with the bytes of the other, if that's whole.
  claim PageDisk.write.calls.size <= 1
  claim before PageDisk.write(to, written) {
    to < first_tree_page and any device.read_page(from, _) returned bytes {
      from != to and from < first_tree_page and written == bytes and decode(bytes) returns some(_)
    }
  }

  if shape.page_count < first_tree_page { fail why_no_header(shape) }

  // An earlier run may have stopped with a header in the disk's cache. Nothing may be built on it,
  // or shown from it, while a power cut could still take it back.
  device.sync()

  primary = device.read_page(primary_page, shape.page_size)
  mirror = device.read_page(mirror_page, shape.page_size)
  if decode(primary) is some(header) and not is_ahead_of(mirror, header) {
    if mirror != primary { mend(mirror_page, primary) }
    return header
  }

  if decode(mirror) is some(header) {
    mend(primary_page, mirror)
    return header
  }

  fail why_no_header(shape)
}

fn mend(at: PageNumber, sound_copy: [u8]) fails Problem {
  device.write_page(at, sound_copy)
  device.sync()
}

fn why_no_header(shape: Shape) -> Problem fails Problem {
  if is_blank(shape) { :no_map } else { :damaged(primary_page) }
}
