// The disk that a map is kept on: a row of equal pages, with a cache that a power cut can empty.

pub module

// The smallest page holds five children of a branch. Counts within a page are 16 bits.
pub type PageSize = Int where 256 <= it <= 65_536

pub type PageNumber = u32

pub data Shape { page_size: PageSize, page_count: u32 }

// A provider may wait, so it can be a real file or device as well as a SimulatedDisk.
//
// A power cut may lose, reorder or garble the writes since the last sync that succeeded. It has to
// leave every other page alone. A write that fails may leave anything in its page, but mustn't take
// effect after it has returned.
pub port PageDisk {
  shape() readonly -> Shape

  // Fills `into`, which is one page long. A page that was never written is all zeros, and one that
  // can't be read is `failed`.
  read(page: PageNumber, edit into: [u8]) within forever -> done | failed

  write(page: PageNumber, bytes: [u8]) within forever -> done | failed

  // Makes every earlier write durable, including those from before a sync that failed.
  sync() keeps within forever -> done | failed
}
