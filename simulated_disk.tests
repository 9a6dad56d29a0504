import tasks

const little_memory = tasks.Limits { memory: 16 << 20 }

fn page_of(byte: u8) -> List<u8> { List.filled(256, byte) }

fn contents(edit disk: SimulatedDisk, page: PageNumber) -> List<u8> {
  var bytes = page_of(99)
  expect (with PageDisk = edit disk { PageDisk.read(page, edit bytes) }) == :done
  bytes
}

test "a page is zeros until it's written, and only whole pages on the disk are accepted" {
  var disk = SimulatedDisk(4, 256)
  with PageDisk = edit disk {
    expect PageDisk.write(1, page_of(7)) == :done
    expect PageDisk.write(4, page_of(7)) == :failed
    expect PageDisk.write(2, "short") == :failed
  }

  expect contents(edit disk, 0) == page_of(0)
  expect contents(edit disk, 1) == page_of(7)
  expect contents(edit disk, 3) == page_of(0)
}

test "a power cut keeps what was synced, and does every kind of harm to the rest" {
  var fates = Set<Text>()
  for seed in 0..50 {
    var disk = SimulatedDisk(4, 256)
    with PageDisk = edit disk {
      expect PageDisk.write(0, page_of(1)) == :done and PageDisk.write(1, page_of(1)) == :done
      expect PageDisk.sync() == :done and PageDisk.write(1, page_of(2)) == :done
    }

    disk.restart(seed)
    expect contents(edit disk, 0) == page_of(1)
    bytes = contents(edit disk, 1)
    fates.add(if bytes.any(byte => byte > 2) { "garbled" } else { "{bytes[0]} to {bytes[255]}" })
  }

  expect fates == Set.of<Text>(["1 to 1", "2 to 2", "2 to 1", "1 to 2", "garbled"])
}

test "the power fails when it's told to, and stays off until a restart" {
  var disk = SimulatedDisk(4, 256), bytes = page_of(0)
  disk.cut_power_after(2)
  with PageDisk = edit disk {
    expect PageDisk.write(0, page_of(1)) == :done and PageDisk.sync() == :done
    expect PageDisk.write(1, page_of(1)) == :failed
    expect PageDisk.sync() == :failed and PageDisk.read(0, edit bytes) == :failed
  }

  disk.restart(0)
  expect contents(edit disk, 0) == page_of(1)
}

test "one bit can be flipped" {
  var disk = SimulatedDisk(4, 256), expected = page_of(0)
  disk.flip_bit(2, 19)
  expected[2] = 8
  expect contents(edit disk, 2) == expected
}

test "a power cut doesn't undo a flipped bit" {
  var disk = SimulatedDisk(4, 256)
  with PageDisk = edit disk { expect PageDisk.write(2, page_of(0)) == :done }
  disk.flip_bit(2, 19)
  disk.restart(each(0..20))
  expect contents(edit disk, 2) != page_of(0)
}

test "damage to a large disk's last page takes little memory" {
  tasks.isolated(limits: little_memory, () => {
    var disk = SimulatedDisk(250_000)
    disk.flip_bit(249_999, 0)
  })
}

test "any pages of the largest disk can be used, in little memory" (numbers: [PageNumber; 8]) {
  tasks.isolated(limits: little_memory, () => {
    var disk = SimulatedDisk(u32.max_value(), 256)
    for page in numbers {
      outcome = with PageDisk = edit disk { (PageDisk.write(page, page_of(6)), PageDisk.sync()) }
      expect outcome == (if page == u32.max_value() { :failed } else { :done }, :done)
      if outcome.0 == :failed { continue }
      disk.flip_bit(page, 0)
      disk.restart(0)
      expect contents(edit disk, page) == [7] + page_of(6)[1..]
    }
  })
}
