import ./helpers { cell, field_of, flat_desert, pushes_on }

// A ring around an oasis at J6. Red, blue, green and yellow point into it from the west, north,
// east and south.
const ring = "red I6 WEN, red I5 SE, blue J5 WES, red K5 WS, green K6 NWS, red K7 NW, yellow J7 EN"

fn awards_after(pieces: Str, pushes: Str, map: Desert = flat_desert("J6 B2")) -> List<Award> {
  standing = field_of(pieces)
  award_all(map, standing, collapse.play(map, standing, pushes_on(standing, pushes)))
}

test "an oasis goes to the owner of the first domino to fall into it" {
  expect awards_after(ring, "H6 E") == [Award { oasis: cell("J6"), tick: 6, winners: [:red] }]
  expect awards_after(ring, "I6 N") == [Award { oasis: cell("J6"), tick: 9, winners: [:blue] }]
}

test "a domino that falls away from an oasis, or jams beside it, wins nothing" {
  expect awards_after(ring, "I6 W") == []
  expect awards_after(ring, "I6 E, I6 W") == []
}

test "a slope can settle a race" {
  var map = flat_desert("J6")
  map.heights[5][10] = 1
  awards = awards_after(ring, "I6 E, K6 W", map)
  expect awards == [Award { oasis: cell("J6"), tick: 2, winners: [:green] }]
}

test "an exact tie is shared equally" {
  pair = awards_after(ring, each("J5 S, J7 N", "J7 N, J5 S"))
  expect Color.all.map(color => water_of(pair, color)) == [0, 6, 0, 6]

  four = awards_after(ring, "I6 E, J5 S, K6 W, J7 N")
  expect Color.all.map(color => water_of(four, color)) == [3, 3, 3, 3]
}

test "two dominoes of one color in a tie get one share" {
  awards = awards_after(ring.replace("green", "red"), "I6 E, J5 S, K6 W")
  expect Color.all.map(color => water_of(awards, color)) == [6, 6, 0, 0]
}

test "the most water wins, and equal leaders share the win" {
  alone = Award { oasis: cell("B2"), tick: 1, winners: [:green] }
  split = Award { oasis: cell("J6"), tick: 1, winners: [:red, :blue] }
  expect leaders([]) == []
  expect leaders([split]) == [:red, :blue]
  expect leaders([split, alone]) == [:green]
}
