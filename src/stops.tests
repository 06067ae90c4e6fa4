test "stops are a whole number, a decimal or a fraction, with a sign" {
  expect read("+1") == Stops { numerator: 1, denominator: 1 }
  expect read("-0") == Stops { numerator: 0, denominator: 1 }
  expect read("+1.5") == Stops { numerator: 15, denominator: 10 }
  expect read("-0.05") == Stops { numerator: -5, denominator: 100 }
  expect read("-04/03") == Stops { numerator: -4, denominator: 3 }
}

test "any stops that are written as a fraction read back the same" (stops: Stops) {
  sign = if stops.numerator < 0 { "" } else { "+" }
  expect read("{sign}{stops.numerator}/{stops.denominator}") == stops
}

test "nothing else is taken for stops" {
  word = each(
    "1",
    "+",
    "+-1",
    "--1",
    "+1s",
    "+.5",
    "+1.",
    "+0.125",
    "+1,5",
    "+1/",
    "+/3",
    "+1/-3",
    "+1/2/3",
    "+1.5/2",
    "+1/2.5",
    "-focus",
  )
  expect not has_form(word) and read(word) is none
}

test "stops are at most 10 either way, and a denominator is from 1 to 100" {
  sign = each("+", "-")
  for size in ["10", "10.0", "10.00", "30/3", "1000/100"] {
    expect read("{sign}{size}") is not none
  }

  for size in ["11", "10.1", "10.01", "31/3", "1/101", "0/0", "1/0", "18446744073709551617"] {
    expect has_form("{sign}{size}") and read("{sign}{size}") is none
  }
}
