// The layout of a timer program, written out from legacy/timer.h as a reader sees it. It shares
// nothing with the writer that it judges, apart from the library's checksum.

import crc
import ./steps { Program, Step }

spec fn holds_number(bytes: [u8], at: Int, number: Int) -> Bool {
  bytes.le32(at) is some(found) and found == number
}

// Regions are counted from 1, and 0 is an empty hand.
spec fn holds_hand(bytes: [u8], at: Int, hand: Size?) -> Bool {
  holds_number(bytes, at, if hand is some(region) { region + 1 } else { 0 })
}

pub spec fn holds_step(bytes: [u8], step: Step) -> Bool {
  bytes.size == 14 and match step {
    :pause(ticks) => bytes[0] == 0
      and bytes[1] == 0
      and holds_number(bytes, 2, ticks)
      and holds_hand(bytes, 6, none)
      and holds_hand(bytes, 10, none)
    :expose(exposure) => bytes[0] == (if exposure.action == :base { 1 } else { 2 })
      and bytes[1] == (if exposure.filter == :soft { 1 } else { 2 })
      and holds_number(bytes, 2, exposure.ticks)
      and holds_hand(bytes, 6, exposure.hands.left)
      and holds_hand(bytes, 10, exposure.hands.right)
  }
}

pub spec fn holds_header(bytes: [u8], program: Program) -> Bool {
  bytes.starts_with("DKT1")
    and holds_number(bytes, 4, program.region_count)
    and holds_number(bytes, 8, program.steps.size)
}

pub spec fn holds_program(bytes: [u8], program: Program) -> Bool {
  end = 12 + 14 * program.steps.size
  bytes.size == end + 4
    and holds_header(bytes, program)
    and (every at, step in program.steps { holds_step(bytes[12 + 14 * at..26 + 14 * at], step) })
    and holds_number(bytes, end, crc.crc32_of(0, bytes[..end]))
}
