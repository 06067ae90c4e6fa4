// Whole cards, for how a print is planned and cued.
import server/scenarios
import ../main { expect_card }
import ../printer { Extras }

// ---- Plain prints

test "a recipe may come from an editor that adds a byte-order mark and CR LF" with scenarios {
  expect_card(
    "\u{feff}# Quai de Bourbon\r\nminimum 10\r\npause 3  # quick hands\r\n\r\n"
      + "background quay soft 90 hard 0\r\nregion ciel d'été soft 140 hard 0\r\n",
    """
      Cue card: 4 steps, 160 ticks in all

      Step  Ticks  Action    Filter       Left hand                Right hand
         1     10  pause     put in soft
         2     90  base      soft
         3     10  pause                  get card for ciel d'été
         4     50  addition  soft         add to ciel d'été

      Region      Soft wanted  Soft given  Hard wanted  Hard given
      quay                 90          90            0           0
      ciel d'été          140         140            0           0

      """,
  )
}

test "a region that's within a minimum step of the base is shaded and added to" with scenarios {
  expect_card(
    """
      minimum 10
      pause 30
      background street soft 120 hard 0
      region face soft 125 hard 0
      """,
    """
      Cue card: 6 steps, 225 ticks in all

      Step  Ticks  Action    Filter       Left hand            Right hand
         1     30  pause     put in soft  get paddle for face
         2     10  base      soft         shade face
         3     30  pause                  put down
         4    110  base      soft
         5     30  pause                  get card for face
         6     15  addition  soft         add to face

      Region  Soft wanted  Soft given  Hard wanted  Hard given
      street          120         120            0           0
      face            125         125            0           0

      """,
  )
}

test "a print that needs no light has a card with no steps" with scenarios {
  expect_card(
    """
      minimum 10
      pause 30
      region border soft 0 hard 0
      """,
    """
      Cue card: 0 steps, 0 ticks in all

      Step  Ticks  Action  Filter  Left hand  Right hand

      Region  Soft wanted  Soft given  Hard wanted  Hard given
      border            0           0            0           0

      """,
  )
}

// ---- Sparing the background

test "a region is shaded for longer than it needs, to spare the background" with scenarios {
  expect_card(
    """
      minimum 10
      pause 30
      background street soft 45 hard 0
      region face soft 25 hard 0
      region doorway soft 38 hard 0
      """,
    """
      Cue card: 6 steps, 148 ticks in all

      Step  Ticks  Action    Filter       Left hand             Right hand
         1     30  pause     put in soft  get paddle for face   get paddle for doorway
         2     20  base      soft         shade face            shade doorway
         3     30  pause                  put down              put down
         4     25  base      soft
         5     30  pause                  get card for doorway
         6     13  addition  soft         add to doorway

      Region   Soft wanted  Soft given  Hard wanted  Hard given
      street            45          45            0           0
      face              25          25            0           0
      doorway           38          38            0           0

      """,
  )
}

test "the background is spared through the hard filter too" with scenarios {
  expect_card(
    """
      minimum 10
      pause 30
      background quay soft 155 hard 47
      region coat soft 155 hard 24
      region barge soft 130 hard 40
      region sky soft 220 hard 47
      """,
    """
      Cue card: 12 steps, 463 ticks in all

      Step  Ticks  Action    Filter       Left hand             Right hand
         1     30  pause     put in soft  get paddle for barge
         2     25  base      soft         shade barge
         3     30  pause                  put down
         4    130  base      soft
         5     30  pause                  get card for sky
         6     65  addition  soft         add to sky
         7     30  pause     put in hard  get paddle for coat   get paddle for barge
         8     23  base      hard         shade coat            shade barge
         9     30  pause                  put down              put down
        10     24  base      hard
        11     30  pause                  get card for barge
        12     16  addition  hard         add to barge

      Region  Soft wanted  Soft given  Hard wanted  Hard given
      quay            155         155           47          47
      coat            155         155           24          24
      barge           130         130           40          40
      sky             220         220           47          47

      """,
  )
}

test "the card warns of the one step that has a tool on the background" with scenarios {
  expect_card(
    """
      minimum 10
      pause 30
      region face soft 20 hard 0
      region hands soft 20 hard 0
      background wet street soft 120 hard 0
      region doorway soft 20 hard 0
      """,
    """
      Cue card: 4 steps, 180 ticks in all
      Warning: tool on the background (wet street) in step 4

      Step  Ticks  Action    Filter       Left hand                Right hand
         1     30  pause     put in soft
         2     20  base      soft
         3     30  pause                  get card for wet street
         4    100  addition  soft         add to wet street

      Region      Soft wanted  Soft given  Hard wanted  Hard given
      face                 20          20            0           0
      hands                20          20            0           0
      wet street          120         120            0           0
      doorway              20          20            0           0

      """,
  )
}

test "the card warns of every step that has a tool on the background" with scenarios {
  expect_card(
    """
      minimum 10
      pause 30
      background street soft 120 hard 60
      region face soft 20 hard 10
      region hands soft 20 hard 10
      region doorway soft 20 hard 10
      """,
    """
      Cue card: 8 steps, 300 ticks in all
      Warning: tool on the background (street) in steps 4, 8

      Step  Ticks  Action    Filter       Left hand            Right hand
         1     30  pause     put in soft
         2     20  base      soft
         3     30  pause                  get card for street
         4    100  addition  soft         add to street
         5     30  pause     put in hard  put down
         6     10  base      hard
         7     30  pause                  get card for street
         8     50  addition  hard         add to street

      Region   Soft wanted  Soft given  Hard wanted  Hard given
      street           120         120           60          60
      face              20          20           10          10
      hands             20          20           10          10
      doorway           20          20           10          10

      """,
  )
}

test "there's no warning if the recipe has no background" with scenarios {
  expect_card(
    """
      minimum 10
      pause 30
      region street soft 120 hard 60
      region face soft 20 hard 10
      region hands soft 20 hard 10
      region doorway soft 20 hard 10
      """,
    """
      Cue card: 8 steps, 300 ticks in all

      Step  Ticks  Action    Filter       Left hand            Right hand
         1     30  pause     put in soft
         2     20  base      soft
         3     30  pause                  get card for street
         4    100  addition  soft         add to street
         5     30  pause     put in hard  put down
         6     10  base      hard
         7     30  pause                  get card for street
         8     50  addition  hard         add to street

      Region   Soft wanted  Soft given  Hard wanted  Hard given
      street           120         120           60          60
      face              20          20           10          10
      hands             20          20           10          10
      doorway           20          20           10          10

      """,
  )
}

// ---- Few changes of tools

test "a simple print has no needless change of tools" with scenarios {
  expect_card(
    """
      minimum 10
      pause 30
      background street soft 120 hard 0
      region face soft 100 hard 0
      region hand soft 100 hard 0
      region door soft 20 hard 0
      """,
    """
      Cue card: 4 steps, 180 ticks in all

      Step  Ticks  Action  Filter       Left hand            Right hand
         1     30  pause   put in soft  get paddle for door
         2    100  base    soft         shade door
         3     30  pause                get paddle for face  get paddle for hand
         4     20  base    soft         shade face           shade hand

      Region  Soft wanted  Soft given  Hard wanted  Hard given
      street          120         120            0           0
      face            100         100            0           0
      hand            100         100            0           0
      door             20          20            0           0

      """,
  )
}

test "four regions are shaded in the fewest steps, the neediest first" with scenarios {
  expect_card(
    """
      tick 0.1s
      minimum 1s
      pause 3s
      cards 1
      background quay soft 12s hard 6.5s
      region soft shadow soft +0 hard -1/2
      region window 1 soft +0 hard -1/4
      region window 2 soft +0 hard -1/4
      region Hard edge soft +0 hard -2/3
      region sky soft +1/2 hard +0
      """,
    """
      Cue card: 12 steps, 415 ticks in all (41.5s)

      Step  Ticks  Seconds  Action    Filter       Left hand                   Right hand
         1     30      3.0  pause     put in soft
         2    120     12.0  base      soft
         3     30      3.0  pause                  get card for sky            get card for sky
         4     50      5.0  addition  soft         add to sky                  add to sky
         5     30      3.0  pause     put in hard  get paddle for Hard edge    put down
         6     24      2.4  base      hard         shade Hard edge
         7     30      3.0  pause                  get paddle for soft shadow
         8     19      1.9  base      hard         shade soft shadow
         9     30      3.0  pause                  get paddle for window 1     get paddle for window 2
        10     10      1.0  base      hard         shade window 1              shade window 2
        11     30      3.0  pause                  put down                    put down
        12     12      1.2  base      hard

      Region       Soft written  Soft wanted  Soft given  Hard written  Hard wanted  Hard given
      quay                  12s          120         120          6.5s           65          65
      soft shadow            +0          120         120          -1/2           46          46
      window 1               +0          120         120          -1/4           55          55
      window 2               +0          120         120          -1/4           55          55
      Hard edge              +0          120         120          -2/3           41          41
      sky                  +1/2          170         170            +0           65          65

      """,
    Extras {
      has_large_card: true,
      tick: (1, 1),
      written: [
        ("12s", "6.5s"),
        ("+0", "-1/2"),
        ("+0", "-1/4"),
        ("+0", "-1/4"),
        ("+0", "-2/3"),
        ("+1/2", "+0"),
      ],
    },
  )
}

// ---- Changing the filter

test "the right hand puts down its paddle to change the filter" with scenarios {
  expect_card(
    """
      minimum 10
      pause 30
      background street soft 30 hard 60
      region face soft 0 hard 40
      region doorway soft 0 hard 40
      """,
    """
      Cue card: 6 steps, 180 ticks in all

      Step  Ticks  Action  Filter       Left hand            Right hand
         1     30  pause   put in soft  get paddle for face  get paddle for doorway
         2     30  base    soft         shade face           shade doorway
         3     30  pause   put in hard  keep                 put down, take back
         4     20  base    hard         shade face           shade doorway
         5     30  pause                put down             put down
         6     40  base    hard

      Region   Soft wanted  Soft given  Hard wanted  Hard given
      street            30          30           60          60
      face               0           0           40          40
      doorway            0           0           40          40

      """,
  )
}

test "the right hand puts down its card to change the filter" with scenarios {
  expect_card(
    """
      minimum 10
      pause 30
      background border soft 0 hard 0
      region lamp soft 50 hard 30
      region window soft 50 hard 30
      """,
    """
      Cue card: 4 steps, 140 ticks in all

      Step  Ticks  Action    Filter       Left hand          Right hand
         1     30  pause     put in soft  get card for lamp  get card for window
         2     50  addition  soft         add to lamp        add to window
         3     30  pause     put in hard  keep               put down, take back
         4     30  addition  hard         add to lamp        add to window

      Region  Soft wanted  Soft given  Hard wanted  Hard given
      border            0           0            0           0
      lamp             50          50           30          30
      window           50          50           30          30

      """,
  )
}

test "one tool is kept through a change of filter, if the other hand is free" with scenarios {
  expect_card(
    """
      minimum 10
      pause 30
      background street soft 30 hard 60
      region face soft 0 hard 35
      region doorway soft 30 hard 40
      """,
    """
      Cue card: 8 steps, 210 ticks in all

      Step  Ticks  Action  Filter       Left hand               Right hand
         1     30  pause   put in soft  get paddle for face
         2     30  base    soft         shade face
         3     30  pause   put in hard  keep
         4     25  base    hard         shade face
         5     30  pause                get paddle for doorway
         6     20  base    hard         shade doorway
         7     30  pause                put down
         8     15  base    hard

      Region   Soft wanted  Soft given  Hard wanted  Hard given
      street            30          30           60          60
      face               0           0           35          35
      doorway           30          30           40          40

      """,
  )
}
