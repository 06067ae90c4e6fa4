fn nearest(ticks: Size, numerator: Int, denominator: Int, percent: Percent = 100) -> Ticks? {
  nearest_tick(Exact { ticks, stops: Stops { numerator, denominator }, percent })
}

test "a stop doubles or halves, and a third of one is a cube root" {
  expect nearest(142, 1, 1) == 284
  expect nearest(142, -1, 3) == 113
  expect nearest(45, 75, 100) == 76
  expect nearest(3, 1000, 100) == 3072
}

test "a half goes up, however the stops are put" {
  expect nearest(45, 0, 1, 70) == 32
  expect nearest(85, 0, 1, 70) == 60
  denominator = each(1..=100)
  expect nearest(45, -denominator, denominator) == 23
  expect nearest(max_ticks - 2, -denominator, denominator) == 2_147_483_647
}

test "the stops and the scale are rounded together, and only once" {
  expect nearest(45, -1, 1, 200) == 45
  expect nearest(45, 1, 1, 50) == 45
  expect nearest(max_ticks, 2, 1, 25) == max_ticks
}

test "some light comes to at least 1, and none stays none" {
  expect nearest(1, -10, 1, 1) == 1
  expect nearest(0, 10, 1, 10_000) == 0
}

test "an exposure is too long just when its nearest tick is" {
  expect nearest(429_496_729_549, 0, 1, 1) == max_ticks
  expect nearest(429_496_729_550, 0, 1, 1) is none
  expect nearest(Size.largest(), 1000, 100, 10_000) is none
}

// These were found by continued fractions, and worked out to 120 digits with Python's decimals. A
// 64-bit float gets each of them wrong.
test "an exposure that's a hair from a half goes the right way" {
  expect nearest(4_121_660_291, -463, 100, 100) == 166_457_479  // 166457479.49999999999997032
  expect nearest(1_952_726_907, -435, 97, 100) == 87_229_148    // 87229148.49999999999964478
  expect nearest(1_724_473_227, 46, 97, 92) == 2_203_945_122    // 2203945121.50000000000062417
  expect nearest(1_200_032_229, -329, 100, 92) == 112_873_516   // 112873515.50000000000257811
  expect nearest(4_482_607_229, -1, 2, 92) == 2_916_107_411     // 2916107411.49999999999677652
  expect nearest(2_794_776_332, -17, 3, 92) == 50_617_215       // 50617214.50000000000485421
  expect nearest(4_043_536_671, -19, 3, 92) == 46_134_509       // 46134509.49999999998313549
}

test "every exposure is within half a tick of what floats make it" (
  ticks: Ticks,
  stops: Stops,
  percent: Percent,
) {
  power = F64(stops.numerator) / F64(stops.denominator)
  rough = F64(ticks) * F64(2.0).pow(power) * F64(percent) / 100.0
  float_error = 0.0001
  match nearest_tick(Exact { ticks, stops, percent }) {
    none => expect rough > F64(max_ticks) + 0.5 - float_error
    some(1) => expect 0.0 < rough < 1.5 + float_error
    some(found) => expect (F64(found) - rough).abs() < 0.5 + float_error
  }
}
