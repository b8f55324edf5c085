import ./helpers { cell, field_of, flat_desert, pushes_on }

// Lists each domino that was hit, in reading order, with its tick and which way it fell.
fn story(pieces: Str, pushes: Str, map: Desert = flat_desert()) -> Text {
  standing = field_of(pieces)
  hits = play(map, standing, pushes_on(standing, pushes))
  standing.spots()
    .filter_map(spot => {
      hit = try hits.get(spot)
      "{spot.cell.name()} {hit.tick} {if hit.is_jam() { "jam" } else { hit.toward.letters() }}"
    })
    .join(", ")
}

const line = "red I6 WE, blue J6 WE, red K6 WE"

test "a wave runs the way that it's pushed, and leaves the rest standing" {
  expect story(line, "I6 E") == "I6 0 E, J6 3 E, K6 6 E"
  expect story(line, "I6 W") == "H6 3 NSW, I6 0 W"
}

test "a wave is slower uphill and faster downhill" {
  var map = flat_desert()
  map.heights[5][8] = 1
  map.heights[5][9] = 3
  map.heights[5][10] = 3
  expect story(line, "H6 E", map) == "H6 0 E, I6 5 E, J6 13 E, K6 16 E"
  expect story(line, "K6 W", map) == "H6 6 NSW, I6 4 W, J6 3 W, K6 0 W"
}

test "waves that meet head on stop each other, in a domino or between two" {
  expect story(line, "I6 E, K6 W") == "I6 0 E, J6 3 jam, K6 0 W"
  expect story(line, "H6 E, K6 W") == "H6 0 E, I6 3 E, J6 3 W, K6 0 W"
}

test "a fork splits a wave, but two that meet in it go no further" {
  forked = "red I6 WE, blue J6 WEN, red K6 WE, red J5 NS"
  expect story(forked, "I6 E") == "J5 6 N, I6 0 E, J6 3 NE, K6 6 E"
  expect story(forked, "I6 E, K6 W") == "I6 0 E, J6 3 jam, K6 0 W"
  expect story(forked, "I6 E, J5 S") == "J5 0 S, I6 0 E, J6 3 jam"
}

test "two pushes of one domino are one push if they agree, and otherwise jam it" {
  expect story(line, "J6 E, J6 E") == "J6 0 E, K6 3 E"
  expect story(line, "J6 E, J6 W, J6 E") == "J6 0 jam"
}

test "waves pass each other at a crossing, even on the same tick" {
  crossed = "{line}, blue H5 SE, blue I5 WS, blue I6, blue I7 NS"
  expect story(crossed, "I5 S") == "I5 0 S, I6 3 S, I7 6 S"
  expect story(crossed, "I5 S, H6 E") == "I5 0 S, H6 0 E, I6 3 E, I6 3 S, J6 6 E, K6 9 E, I7 6 S"
}

test "a wave that comes around a loop doesn't topple a domino again" {
  expect story("red I6 WN, red I5 SW, red H5 ES", "H6 E") == "H5 9 S, I5 6 W, H6 0 E, I6 3 N"
}

test "a domino isn't struck on a side where it has no end" {
  expect story("red I6 WE, red H5 SE, red I5 WS", "I5 S") == "I5 0 S"
}
