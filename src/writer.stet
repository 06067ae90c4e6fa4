// Packs a program in the layout that legacy/timer.h gives. This replaces the old C writer.

import crc
import ./layout { holds_header, holds_program, holds_step }
import ./steps { Action, Filter, Program, Step }

const pause_code: u8 = 0
const no_filter_code: u8 = 0

table action_code(action: Action) -> u8 {
  :base     => 1
  :addition => 2
}

table filter_code(filter: Filter) -> u8 {
  :soft => 1
  :hard => 2
}

fn hand_code(region: Size?) -> u32 {
  if region is some(position) { u32(position + 1) } else { 0 }
}

fn put_step(edit bytes: List<u8>, step: Step) {
  claim (old bytes).is_prefix_of(bytes) and holds_step(bytes[old bytes.size..], step)

  match step {
    :pause(ticks) => {
      bytes.extend([pause_code, no_filter_code])
      bytes.put_le32(u32(ticks))
      bytes.put_le32(hand_code(none))
      bytes.put_le32(hand_code(none))
    }
    :expose(exposure) => {
      bytes.extend([action_code(exposure.action), filter_code(exposure.filter)])
      bytes.put_le32(u32(exposure.ticks))
      bytes.put_le32(hand_code(exposure.hands.left))
      bytes.put_le32(hand_code(exposure.hands.right))
    }
  }
}

pub fn pack(program: Program) -> List<u8> {
  claim holds_program(result, program)

  var bytes = copy "DKT1".bytes
  bytes.put_le32(u32(program.region_count))
  bytes.put_le32(u32(program.steps.size))
  for done, step in program.steps {
    invariant bytes.size == 12 + 14 * done and holds_header(bytes, program)
    invariant every at in 0..done {
      holds_step(bytes[12 + 14 * at..26 + 14 * at], program.steps[at])
    }

    put_step(edit bytes, step)
  }

  bytes.put_le32(crc.crc32(0, bytes))
  bytes
}
