// Whole cards, for recipes in seconds and stops, or with a scale.
import server/scenarios
import ../main { expect_card }
import ../printer { Extras }

test "with a tick line the card has seconds, and its warning is still under the title"
    with scenarios {
  expect_card(
    """
      minimum 0.2s
      pause 150
      region face soft 200 hard 0
      region hands soft 200 hard 0
      background wet street soft 1201 hard 0
      region doorway soft 200 hard 0
      tick 0.02s
      """,
    """
      Cue card: 4 steps, 1,501 ticks in all (30.02s)
      Warning: tool on the background (wet street) in step 4

      Step  Ticks  Seconds  Action    Filter       Left hand                Right hand
         1    150     3.00  pause     put in soft
         2    200     4.00  base      soft
         3    150     3.00  pause                  get card for wet street
         4   1001    20.02  addition  soft         add to wet street

      Region      Soft wanted  Soft given  Hard wanted  Hard given
      face                200         200            0           0
      hands               200         200            0           0
      wet street         1201        1201            0           0
      doorway             200         200            0           0

      """,
    Extras { tick: (2, 2) },
  )
}

test "the totals show the seconds and stops that were written" with scenarios {
  expect_card(
    """
      tick 0.1s
      minimum 1s
      pause 3s
      background street  soft 14.2s  hard 6.3s
      region face        soft -1/3   hard +0
      region sky         soft +1     hard 8s
      """,
    """
      Cue card: 10 steps, 514 ticks in all (51.4s)

      Step  Ticks  Seconds  Action    Filter       Left hand            Right hand
         1     30      3.0  pause     put in soft  get paddle for face
         2     29      2.9  base      soft         shade face
         3     30      3.0  pause                  put down
         4    113     11.3  base      soft
         5     30      3.0  pause                  get card for sky
         6    142     14.2  addition  soft         add to sky
         7     30      3.0  pause     put in hard  put down
         8     63      6.3  base      hard
         9     30      3.0  pause                  get card for sky
        10     17      1.7  addition  hard         add to sky

      Region  Soft written  Soft wanted  Soft given  Hard written  Hard wanted  Hard given
      street         14.2s          142         142          6.3s           63          63
      face            -1/3          113         113            +0           63          63
      sky               +1          284         284            8s           80          80

      """,
    Extras { tick: (1, 1), written: [("14.2s", "6.3s"), ("-1/3", "+0"), ("+1", "8s")] },
  )
}

test "stops need no tick line, and may come before the background" with scenarios {
  expect_card(
    """
      minimum 10
      pause 30
      region coat soft -1 hard +0
      region left edge soft +0.75 hard 25
      background quay soft 45 hard 0
      """,
    """
      Cue card: 8 steps, 221 ticks in all

      Step  Ticks  Action    Filter       Left hand               Right hand
         1     30  pause     put in soft  get paddle for coat
         2     22  base      soft         shade coat
         3     30  pause                  put down
         4     23  base      soft
         5     30  pause                  get card for left edge
         6     31  addition  soft         add to left edge
         7     30  pause     put in hard  keep
         8     25  addition  hard         add to left edge

      Region     Soft written  Soft wanted  Soft given  Hard written  Hard wanted  Hard given
      coat                 -1           23          23            +0            0           0
      left edge         +0.75           76          76            25           25          25
      quay                 45           45          45             0            0           0

      """,
    Extras { written: [("-1", "+0"), ("+0.75", "25"), ("45", "0")] },
  )
}

test "a scaled card says so, after the whole time" with scenarios {
  expect_card(
    """
      tick 0.1s
      minimum 1s
      pause 3s
      background street  soft 14.2s  hard 6.3s
      region face        soft -1/3   hard +0
      region sky         soft +1     hard 8s
      """,
    """
      Cue card: 10 steps, 485 ticks in all (48.5s), scaled to 92%

      Step  Ticks  Seconds  Action    Filter       Left hand            Right hand
         1     30      3.0  pause     put in soft  get paddle for face
         2     27      2.7  base      soft         shade face
         3     30      3.0  pause                  put down
         4    104     10.4  base      soft
         5     30      3.0  pause                  get card for sky
         6    130     13.0  addition  soft         add to sky
         7     30      3.0  pause     put in hard  put down
         8     58      5.8  base      hard
         9     30      3.0  pause                  get card for sky
        10     16      1.6  addition  hard         add to sky

      Region  Soft written  Soft wanted  Soft given  Hard written  Hard wanted  Hard given
      street         14.2s          131         131          6.3s           58          58
      face            -1/3          104         104            +0           58          58
      sky               +1          261         261            8s           74          74

      """,
    Extras { tick: (1, 1), scale: 92, written: [("14.2s", "6.3s"), ("-1/3", "+0"), ("+1", "8s")] },
  )
}

test "a recipe in ticks may be scaled too, and a half goes up" with scenarios {
  expect_card(
    """
      minimum 10
      pause 30
      region street soft 45 hard 0
      region sky soft 85 hard 15
      """,
    """
      Cue card: 6 steps, 161 ticks in all, scaled to 70%

      Step  Ticks  Action    Filter       Left hand         Right hand
         1     30  pause     put in soft
         2     32  base      soft
         3     30  pause                  get card for sky
         4     28  addition  soft         add to sky
         5     30  pause     put in hard  keep
         6     11  addition  hard         add to sky

      Region  Soft written  Soft wanted  Soft given  Hard written  Hard wanted  Hard given
      street            45           32          32             0            0           0
      sky               85           60          60            15           11          11

      """,
    Extras { scale: 70, written: [("45", "0"), ("85", "15")] },
  )
}

test "an exposure may be written as more than a step holds, if the scale brings it down"
    with scenarios {
  expect_card(
    """
      minimum 10
      pause 30
      background street soft 5000000000 hard 0
      region face soft -2 hard +0
      """,
    """
      Cue card: 4 steps, 2,500,000,060 ticks in all, scaled to 50%

      Step       Ticks  Action  Filter       Left hand            Right hand
         1          30  pause   put in soft  get paddle for face
         2  1875000000  base    soft         shade face
         3          30  pause                put down
         4   625000000  base    soft

      Region  Soft written  Soft wanted  Soft given  Hard written  Hard wanted  Hard given
      street    5000000000   2500000000  2500000000             0            0           0
      face              -2    625000000   625000000            +0            0           0

      """,
    Extras { scale: 50, written: [("5000000000", "0"), ("-2", "+0")] },
  )
}
