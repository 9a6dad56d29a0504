import ../disk { PageNumber }

// Why a call failed. Only after `in_doubt` can it have changed any reading.
pub type Problem =
  | disk_failed
  | disk_full
  | damaged(PageNumber)
  | no_map
  | not_blank
  | wrong_page_size(u32)
  | in_doubt
  | must_reopen

pub Problem is Shown {
  fn text(self) -> Text {
    match self {
      :disk_failed => "the disk failed"
      :disk_full => "the disk has too few free pages"
      :damaged(page) => "page {page} is damaged"
      :no_map => "no map has been created on this disk"
      :not_blank => "the disk already holds a map or other data"
      :wrong_page_size(size) => "the map was made with pages of {size} bytes"
      :in_doubt => "the disk failed during a commit, which is saved whole or not at all"
      :must_reopen => "the map has to be opened again, as the disk may have moved on without it"
    }
  }
}
