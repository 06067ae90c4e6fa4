// Whole cards, for a printer whose card takes both hands.
import server/scenarios
import ../main { expect_card }
import ../printer { Extras }

test "one card adds to one region at a time, in both hands" with scenarios {
  expect_card(
    """
      minimum 10
      pause 30
      cards 1
      background street soft 120 hard 40
      region left edge soft 150 hard 40
      region sky soft 180 hard 40
      """,
    """
      Cue card: 8 steps, 370 ticks in all

      Step  Ticks  Action    Filter       Left hand               Right hand
         1     30  pause     put in soft
         2    120  base      soft
         3     30  pause                  get card for sky        get card for sky
         4     60  addition  soft         add to sky              add to sky
         5     30  pause                  get card for left edge  get card for left edge
         6     30  addition  soft         add to left edge        add to left edge
         7     30  pause     put in hard  put down                put down
         8     40  base      hard

      Region     Soft wanted  Soft given  Hard wanted  Hard given
      street             120         120           40          40
      left edge          150         150           40          40
      sky                180         180           40          40

      """,
    Extras { has_large_card: true },
  )
}

test "`cards 2` still adds to two regions at once" with scenarios {
  expect_card(
    """
      minimum 10
      pause 30
      cards 2
      background street soft 120 hard 40
      region left edge soft 150 hard 40
      region sky soft 180 hard 40
      """,
    """
      Cue card: 8 steps, 340 ticks in all

      Step  Ticks  Action    Filter       Left hand         Right hand
         1     30  pause     put in soft
         2    120  base      soft
         3     30  pause                  get card for sky  get card for left edge
         4     30  addition  soft         add to sky        add to left edge
         5     30  pause                  keep              put down
         6     30  addition  soft         add to sky
         7     30  pause     put in hard  put down
         8     40  base      hard

      Region     Soft wanted  Soft given  Hard wanted  Hard given
      street             120         120           40          40
      left edge          150         150           40          40
      sky                180         180           40          40

      """,
  )
}

test "two paddles may come before one card, and one after it" with scenarios {
  expect_card(
    """
      cards 1
      tick 0.1s
      minimum 1s
      pause 3s
      background quay soft 12s hard 6s
      region face soft -1/2 hard -1/2
      region coat soft -1/2 hard +0
      region sky soft +1 hard +0
      region water soft +1/2 hard +0
      """,
    """
      Cue card: 12 steps, 502 ticks in all (50.2s), scaled to 92%

      Step  Ticks  Seconds  Action    Filter       Left hand            Right hand
         1     30      3.0  pause     put in soft  get paddle for face  get paddle for coat
         2     32      3.2  base      soft         shade face           shade coat
         3     30      3.0  pause                  put down             put down
         4     78      7.8  base      soft
         5     30      3.0  pause                  get card for sky     get card for sky
         6    111     11.1  addition  soft         add to sky           add to sky
         7     30      3.0  pause                  get card for water   get card for water
         8     46      4.6  addition  soft         add to water         add to water
         9     30      3.0  pause     put in hard  get paddle for face  put down
        10     16      1.6  base      hard         shade face
        11     30      3.0  pause                  put down
        12     39      3.9  base      hard

      Region  Soft written  Soft wanted  Soft given  Hard written  Hard wanted  Hard given
      quay             12s          110         110            6s           55          55
      face            -1/2           78          78          -1/2           39          39
      coat            -1/2           78          78            +0           55          55
      sky               +1          221         221            +0           55          55
      water           +1/2          156         156            +0           55          55

      """,
    Extras {
      has_large_card: true,
      tick: (1, 1),
      scale: 92,
      written: [("12s", "6s"), ("-1/2", "-1/2"), ("-1/2", "+0"), ("+1", "+0"), ("+1/2", "+0")],
    },
  )
}

test "one card takes a tie in the recipe's order, and its line may come last" with scenarios {
  expect_card(
    """
      minimum 10
      pause 30
      background street soft 100 hard 0
      region left edge soft 130 hard 0
      region right edge soft 130 hard 0
      region lamp soft 100 hard 25
      cards 1
      """,
    """
      Cue card: 8 steps, 305 ticks in all

      Step  Ticks  Action    Filter       Left hand                Right hand
         1     30  pause     put in soft
         2    100  base      soft
         3     30  pause                  get card for left edge   get card for left edge
         4     30  addition  soft         add to left edge         add to left edge
         5     30  pause                  get card for right edge  get card for right edge
         6     30  addition  soft         add to right edge        add to right edge
         7     30  pause     put in hard  get card for lamp        get card for lamp
         8     25  addition  hard         add to lamp              add to lamp

      Region      Soft wanted  Soft given  Hard wanted  Hard given
      street              100         100            0           0
      left edge           130         130            0           0
      right edge          130         130            0           0
      lamp                100         100           25          25

      """,
    Extras { has_large_card: true },
  )
}

test "with one card, two paddles may do the work of two cards" with scenarios {
  expect_card(
    """
      minimum 10
      pause 30
      cards 1
      region wall soft 0 hard 0
      region border soft 0 hard 0
      region lamp soft 50 hard 0
      region window soft 50 hard 0
      """,
    """
      Cue card: 2 steps, 80 ticks in all

      Step  Ticks  Action  Filter       Left hand            Right hand
         1     30  pause   put in soft  get paddle for wall  get paddle for border
         2     50  base    soft         shade wall           shade border

      Region  Soft wanted  Soft given  Hard wanted  Hard given
      wall              0           0            0           0
      border            0           0            0           0
      lamp             50          50            0           0
      window           50          50            0           0

      """,
    Extras { has_large_card: true },
  )
}

test "the warning counts a card in both hands once" with scenarios {
  expect_card(
    """
      minimum 10
      pause 30
      cards 1
      region face soft 20 hard 0
      region hands soft 20 hard 0
      background wet street soft 120 hard 0
      region doorway soft 20 hard 0
      """,
    """
      Cue card: 4 steps, 180 ticks in all
      Warning: tool on the background (wet street) in step 4

      Step  Ticks  Action    Filter       Left hand                Right hand
         1     30  pause     put in soft
         2     20  base      soft
         3     30  pause                  get card for wet street  get card for wet street
         4    100  addition  soft         add to wet street        add to wet street

      Region      Soft wanted  Soft given  Hard wanted  Hard given
      face                 20          20            0           0
      hands                20          20            0           0
      wet street          120         120            0           0
      doorway              20          20            0           0

      """,
    Extras { has_large_card: true },
  )
}
