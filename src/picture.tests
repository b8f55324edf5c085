import random
import ./helpers { field_of, flat_desert, pushes_on }

const pieces = "red I6 WE, blue H5 SE, blue I5 WS, blue I6, green I7 NSE, red J6 WE"

// Returns columns G to K of rows 5 to 7.
fn detail(picture: Str) -> Text {
  picture.lines()[10..16].map(row => copy row.pad_end(58)[33..58].trim_end()).join("\n")
}

test "the map shows heights, oases, owners and ends" {
  var map = flat_desert("K6")
  map.heights[5][8] = 2
  map.heights[5][10] = 4
  expect detail(draw(map, field_of(pieces))) == """
      .   B.---B.    .    .
           |    |
      .  -*.---R2B--R.-- (4)
           '    |
      .    .   G.--  .    .
                '
    """
}

test "after the collapse it shows what fell, what jammed and who won" {
  map = flat_desert("K6")
  standing = field_of(pieces)
  hits = collapse.play(map, standing, pushes_on(standing, "I6 E, I5 S, I7 N"))
  expect detail(draw(map, standing, hits, awards.award_all(map, standing, hits))) == """
      .   B.---b.    .    .
           |    |
      .  -*.---rXB--r.-- (R)
           '    |
      .    .   g.--  .    .
                '
    """
}

test "a crowded map fits in 80 columns" {
  var rng = random.new(1)
  map = desert.generate(1)
  expect draw(map, helpers.random_field(edit rng, map, 5000)).lines().all(row => row.size < 80)
}
