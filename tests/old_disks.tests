// Disks from the version before surveys had days.

import codec
import sha256
import ../disk { PageDisk }
import ../simulated_disk { SimulatedDisk }
import ../tree/device
import ../tree/helpers { foot_by_foot }
import ../wallmap { WallMap }

const page_count = 600

with PageDisk = SimulatedDisk(page_count, 256)

// That version gave this hash, so other tests can make its disks by recording undated surveys.
test "an undated map is written byte for byte as the old version wrote it" {
  var map = WallMap.create(), hash = sha256.Sha256()
  map.record(foot_by_foot(5000))
  for page in u32(0)..page_count { hash.add(device.read_page(page, 256)) }
  expect codec.hex(hash.digest())
    == "c093a9bb0d6722368af4caf9e83983d1f3bedbf53b312064a68da98c4725c7e9"
}
