// These tests call the real C code.
import codec
import crc
import ./steps { Exposure, Hands, max_ticks }

const sample = Program {
  region_count: 3,
  steps: [
    :pause(30),
    :expose(Exposure {
      filter: :soft,
      action: :base,
      hands: Hands { left: 0, right: 2 },
      ticks: 300,
    }),
    :expose(Exposure {
      filter: :hard,
      action: :addition,
      hands: Hands { right: 1 },
      ticks: max_ticks,
    }),
  ],
}

// This was worked out from the layout in timer.h, and not by the packer.
fn sample_bytes() -> List<u8> {
  hex = """
    444b5431 03000000 03000000
    00 00 1e000000 00000000 00000000
    01 01 2c010000 01000000 03000000
    02 02 ffffffff 00000000 02000000
    7d07bf9a
    """
  codec.from_hex(hex.replace(" ", "").replace("\n", "")) else panic("the sample is in hex")
}

test "a program is packed and read as timer.h lays it out" {
  expect OldTimer.pack(sample) == sample_bytes()
  expect OldTimer.read(sample_bytes()) == sample
}

test "a program may have no steps" {
  empty = Program { region_count: 1, steps: [] }
  expect OldTimer.read(OldTimer.pack(empty)) == empty
}

test "the reader refuses a program with any bit changed" {
  for at in 0..sample_bytes().size {
    for bit in 0..8 {
      var bytes = sample_bytes()
      bytes[at] ^= u8(1 << bit)
      expect OldTimer.read(bytes) fails glue.LibraryError { .. }
    }
  }
}

test "the reader refuses a program that's cut short or runs on" {
  bytes = sample_bytes()
  for size in 0..bytes.size {
    expect OldTimer.read(bytes[..size]) fails glue.LibraryError { .. }
  }

  expect OldTimer.read(bytes + [0]) fails glue.LibraryError { .. }
}

// Changes one byte of the sample, mends the checksum, and returns what the reader says to that.
fn complaint(at: Size, byte: u8) -> Text {
  var bytes = sample_bytes()
  bytes[at] = byte
  bytes.truncate(bytes.size - 4)
  bytes.put_le32(crc.crc32(0, bytes))
  _ = OldTimer.read(bytes) catch e { return e.message }
  "accepted"
}

test "the reader refuses a step that makes no sense" {
  expect complaint(12, 3) == "a step has an unknown action"
  expect complaint(13, 1) == "a pause has a tool or a filter"
  expect complaint(14, 0) == "a step has no ticks"
  expect complaint(18, 1) == "a pause has a tool or a filter"
  expect complaint(22, 1) == "a pause has a tool or a filter"
  expect complaint(27, each(0, 3)) == "a step has an unknown filter"
  expect complaint(32, 4) == "a step has an unknown region"
  expect complaint(32, 3) == "a step has two tools for one region"
  expect complaint(50, 0) == "an addition has no tool"
}

test "the reader refuses a wrong header, even under a good checksum" {
  expect complaint(each(0..4), '2') == "it isn't a timer program"
  expect complaint(8, each(0, 2, 4)) == "its size doesn't match its number of steps"

  // 14 times this count, 0x8000_0003, is the right size if it's worked out in 32 bits.
  expect complaint(11, 0x80) == "its size doesn't match its number of steps"
}

test "a region's number keeps all of its 32 bits, in either hand" {
  hands =
    each(Hands { left: 0xffff_fffe, right: 0x1_0000 }, Hands { left: 0x1_0000, right: 0xffff_fffe })
  exposure = Exposure { filter: :soft, action: :base, hands, ticks: 10 }
  program = Program { region_count: 0xffff_ffff, steps: [:expose(exposure)] }
  expect OldTimer.read(OldTimer.pack(program)) == program
}

test "the packer refuses a region that the program doesn't have" {
  hands = Hands { left: each(3, 0xffff_ffff, 0x1_0000_0000) }
  exposure = Exposure { filter: :soft, action: :base, hands, ticks: 10 }
  program = Program { region_count: 3, steps: [:expose(exposure)] }
  expect OldTimer.pack(program) fails glue.LibraryError { message: "a step has an unknown region" }
}
