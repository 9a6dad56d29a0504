// Three surveys of a pipeline, and a power cut. Positions are in feet, and thicknesses in mils.

import wallmap { Reading, Stretch, WallMap }
import wallmap/disk { PageDisk }
import wallmap/simulated_disk { SimulatedDisk }

const mile = 5280
const first_100_miles = Stretch(0, 100 * mile)

// An inspection tool's run, with a reading every 40 feet.
fn tool_run(from_mile: Int, to_mile: Int) -> List<Reading> {
  List.filled_by((to_mile - from_mile) * mile / 40, joint => {
    start = from_mile * mile + 40 * joint
    Reading { stretch: Stretch(start, start + 40), thickness: u32(440 + joint * 7 % 23) }
  })
}

fn report(title: Str, map: WallMap) {
  Console.print("{title}: {map.readings().size} stretches")
  if map.thinnest(first_100_miles) is some(spot) {
    Console.print("  thinnest: {spot.thickness} mils at {spot.stretch}")
  }

  for gap in map.gaps(first_100_miles) { Console.print("  unsurveyed: {gap}") }
}

fn main() {
  var drive = SimulatedDisk(page_count: 1000)
  new_pipe = Reading { stretch: Stretch(10 * mile, 80 * mile), thickness: 562 }

  with PageDisk = edit drive {
    var map = WallMap.create()
    map.record(tool_run(0, 60) + tool_run(65, 100))
    map.record([Reading { stretch: Stretch(200_010, 200_013), thickness: 301 }])
    report("After a tool run and a dig", map)
  }

  drive.cut_power_after(3)
  with PageDisk = edit drive {
    var map = WallMap.open()
    map.record([new_pipe]) catch e { Console.print("The power is cut: {e}") }
  }

  drive.restart(seed: 1)
  with PageDisk = edit drive {
    var map = WallMap.open()
    report("After the restart", map)
    map.record([new_pipe])
    report("After 70 miles are replaced", map)
    Console.print("  pages freed afterward: {map.free_detached(1000)}")
  }
}
