import ../simulated_disk { SimulatedDisk }
import ./commit { commit_header }
import ./copies { is_mirrored }

const two_pages = Shape { page_size: 256, page_count: 2 }

fn numbered(survey_count: u64) -> Header { Header { survey_count } }

test "a disk is blank until its first commit" with PageDisk = SimulatedDisk(2, 256) {
  expect is_blank(two_pages)
  expect recover(two_pages) fails :no_map
  commit_header(numbered(1), 256)
  expect not is_blank(two_pages) and recover(two_pages) == numbered(1)
  expect is_mirrored(numbered(1), 256) and not is_mirrored(numbered(2), 256)
}

test "two power cuts in a row leave the old header or the new" {
  first_cut = each(0..5)
  second_cut = each(0..7)
  for seed in 0..25 {
    var disk = SimulatedDisk(2, 256), saved = numbered(1)
    with PageDisk = edit disk { commit_header(saved, 256) }
    var tried = saved
    for round, cut in [first_cut, second_cut] {
      disk.cut_power_after(cut)
      with PageDisk = edit disk {
        {
          if round > 0 { saved = recover(two_pages) }
          tried = numbered(saved.survey_count + 1)
          commit_header(tried, 256)
          saved = tried
        } catch _ {}
      }

      disk.restart(2 * seed + round)
    }

    found = with PageDisk = edit disk { recover(two_pages) }
    expect found == saved or found == tried
  }
}

test "damage to one copy is mended, and damage to both is reported" {
  var disk = SimulatedDisk(2, 256)
  with PageDisk = edit disk {
    commit_header(numbered(1), 256)
    commit_header(numbered(2), 256)
  }

  // These are in the magic, the count and the checksum.
  bit = each(0, 8 * 12, 8 * 66 + 31)
  for at in [primary_page, mirror_page, primary_page] {
    disk.flip_bit(at, bit)
    expect (with PageDisk = edit disk { recover(two_pages) }) == numbered(2)
  }

  disk.flip_bit(primary_page, bit)
  disk.flip_bit(mirror_page, bit)
  with PageDisk = edit disk {
    expect recover(two_pages) fails :damaged(0)
    expect not is_blank(two_pages)
  }
}
