// What the two copies of the header on the disk say about a map's own header: whether it's still
// current, or another map has overtaken it.

import ../disk { PageDisk, PageNumber, PageSize }
import ./device
import ./header { Header, decode, mirror_page, primary_page }
import ./problem { Problem }

// Whether `header` is the one on page 0, or on the mirror if page 0 is spoiled, and the mirror
// shows no later survey.
pub fn is_current(header: Header, page_size: PageSize) -> Bool fails Problem {
  claim PageDisk.read(primary_page) called
  claim PageDisk.read.calls.size <= 2

  // A mirror that's spoiled, unreadable or older doesn't count against it.
  claim if was_found_on(primary_page, header)
      and showed_no_more_than(mirror_page, header.survey_count) {
    succeeds and result
  }

  primary = device.read_if_readable(primary_page, page_size)
  mirror = device.read_if_readable(mirror_page, page_size)
  if mirror is some(bytes) and is_ahead_of(bytes, header) { return false }

  // Page 0 decides, if it holds a whole header. One that can't be read might hold a later one.
  primary_bytes = primary else fail :disk_failed
  if decode(primary_bytes) is some(found) { return found == header }

  // Page 0 is spoiled, so the mirror decides.
  mirror_bytes = mirror else fail :disk_failed
  decode(mirror_bytes) == header
}

// Whether both copies are `header`, so that either can be written while the other stands in for it.
pub fn is_mirrored(header: Header, page_size: PageSize) -> Bool fails Problem {
  read_copy(primary_page, page_size) == header and read_copy(mirror_page, page_size) == header
}

// Page 0 is written first, but the mirror is ahead of it if the disk has dropped that write.
pub fn is_ahead_of(mirror: [u8], header: Header) -> Bool {
  (decode(mirror) catch _ { none }) is some(found) and found.survey_count > header.survey_count
}

fn read_copy(at: PageNumber, page_size: PageSize) -> Header? fails Problem {
  decode(device.read_page(at, page_size))
}

// Whether this page has been read, and held a whole copy of `header`.
pub spec fn was_found_on(at: PageNumber, header: Header) -> Bool {
  any PageDisk.read(from, bytes) returned :done { from == at and is_copy_of(bytes, header) }
}

pub spec fn was_found(header: Header) -> Bool {
  was_found_on(primary_page, header) or was_found_on(mirror_page, header)
}

// Whether this page has been asked for, and either couldn't be read or held no header that has
// counted more surveys.
pub spec fn showed_no_more_than(at: PageNumber, survey_count: u64) -> Bool {
  any PageDisk.read(from, bytes) returned outcome {
    from == at
      and (outcome is :failed or (outcome is :done and not counts_more_than(bytes, survey_count)))
  }
}

spec fn is_copy_of(bytes: [u8], header: Header) -> Bool {
  decode(bytes) returns some(found) and found == header
}

spec fn counts_more_than(bytes: [u8], survey_count: u64) -> Bool {
  decode(bytes) returns some(found) and found.survey_count > survey_count
}
