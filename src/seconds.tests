fn length_of(word: Str) -> Seconds { read(word) else panic("{word} is seconds") }

fn ticks_in(word: Str, tick: Str) -> Text? {
  length_of(word).in_ticks(length_of(tick)).map(ticks => ticks.decimal())
}

test "seconds keep the decimals that they were written with" {
  expect read("3s") == Seconds { units: Nat.from_u64(3), places: 0 }
  expect read("014.20s") == Seconds { units: Nat.from_u64(1420), places: 2 }
  expect read("0.001s") == Seconds { units: Nat.from_u64(1), places: 3 }
}

test "seconds are digits, perhaps a point and one to three more, and then s" {
  expect read(each("", "s", "3", "3S", "3ss", "3ms", "1e3s", "1,5s", "1_0s", "٣s")) is none
  expect read(each(".s", ".5s", "5.s", "1.2340s", "1.2.3s", "+1s", "-1s", "1.-5s")) is none
}

test "seconds come to a whole number of ticks, or to none" {
  expect ticks_in("14.2s", "0.1s") == "142"
  expect ticks_in("0.3s", "0.100s") == "3"
  expect ticks_in("6.000s", "2s") == "3"
  expect ticks_in("0s", "0.7s") == "0"
  expect ticks_in(each("1.25s", "0.001s"), "0.1s") is none
  expect ticks_in("3s", "2s") is none
}

test "seconds may have more digits than a machine's numbers hold" {
  zeros = "0".repeat(60)
  expect ticks_in("21{zeros}s", "3{zeros}s") == "7"
  expect ticks_in("21{zeros}.001s", "3{zeros}s") is none
  expect ticks_in("1{zeros}s", "0.001s") == "1{zeros}000"
}

test "ticks are shown with the tick's decimals, and no commas" {
  expect show(1500, length_of("2s")) == "3000"
  expect show(30, length_of("0.10s")) == "3.00"
  expect show(7, length_of("0.001s")) == "0.007"
  expect show(0, length_of("0.5s")) == "0.0"
  expect show(4_294_967_295, length_of("100000000000000000000000000000.01s"))
    == "429496729500000000000000000000042949672.95"
}

test "the seconds that are shown read back as the same ticks" (
  ticks: Count,
  units: Nat,
  places: Places,
) {
  if units.is_zero() { return }
  tick = Seconds { units, places }
  shown = length_of("{show(ticks, tick)}s")
  expect shown.places == places and shown.in_ticks(tick) == Nat.from_u64(u64(ticks))
}
