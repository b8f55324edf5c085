import random
import ./collapse { Push }
import ./helpers { field_of, flat_desert, pushes_on }

const pieces = "red I6 WE, blue H5 SE, blue I5 WS, blue I6, green I7 NSE, red J6 WE"

// Returns columns G to K of rows 5 to 7.
fn detail(picture: Str) -> Text {
  picture.lines()[10..16].map(row => copy row.pad_end(58)[33..58].trim_end()).join("\n")
}

test "the map shows heights, oases, owners and ends" {
  var map = flat_desert("K6")
  map.heights[5][8] = 2
  map.heights[5][10] = 4
  expect detail(draw(map, field_of(pieces))) == """
      .   B.---B.    .    .
           |    |
      .  -*.---R2B--R.-- (4)
           '    |
      .    .   G.--  .    .
                '
    """
}

test "after the collapse it shows what fell, what jammed and who won" {
  map = flat_desert("K6")
  standing = field_of(pieces)
  hits = collapse.play(map, standing, pushes_on(standing, "I6 E, I5 S, I7 N"))
  expect detail(draw(map, standing, hits, awards.award_all(map, standing, hits))) == """
      .   B.---b.    .    .
           |    |
      .  -*.---rXB--r.-- (R)
           '    |
      .    .   g.--  .    .
                '
    """
}

test "a crowded map fits in 80 columns" {
  var rng = random.new(1)
  map = desert.generate(1)
  expect draw(map, helpers.random_field(edit rng, map, 5000)).lines().all(row => row.size < 80)
}

// Finds a cell by the letter in the heading and the number in the margin, as a player does. Returns
// the mark above it, its five characters, and the mark below it.
fn look_up(picture: Str, name: Str) -> Text {
  lines = picture.lines().map(row => row.pad_end(80))
  x = lines[0].find(name[0]) else panic("no such column")
  y = lines.find_where(row => row[..2].trim() == name[1..]) else panic("no such row")
  "{lines[y - 1][x..x + 1]}{lines[y][x - 2..x + 3]}{lines[y + 1][x..x + 1]}"
}

fn initial(color: field.Color) -> Text { color.name[..1].upper_ascii() }

test "every cell can be found by its name, and shows what the legends say" {
  var seen = "", bridges = Set<Text>()
  for seed in 0..20 {
    var rng = random.new(seed)
    map = desert.generate(seed)
    standing = helpers.random_field(edit rng, map, 300 * seed)
    pushes = rng.sample(standing.spots(), min(seed % 5, standing.dominoes.size))
      .map(spot => Push { spot, toward: standing.dominoes[spot].ends.list()[0] })
    hits = collapse.play(map, standing, pushes)
    won = awards.award_all(map, standing, hits)
    picture = draw(map, standing, hits, won)
    expect picture.lines().first() == picture.lines().last()
    seen.add(picture)

    for cell in grid.all_cells() {
      shown = look_up(picture, cell.name())
      height = ".123456"[map.heights[cell.row][cell.column]..][..1]
      if map.oases.has(cell) {
        mark: Text = match won.first_where(award => award.oasis == cell)?.winners {
          none => height
          some([winner]) => initial(winner)
          some(_) => "="
        }

        expect shown[1..6] == " ({mark}) "
        continue
      }

      spots = [Spot { cell }, Spot { cell, level: :bridge }]
      ends = spots.filter_map(spot => standing.dominoes.get(spot)?.ends.letters()).join("")
      expect (shown[0] is '|' | ',', shown[6] is '|' | '\'') == (ends.has('N'), ends.has('S'))
      expect (shown[1] == '-', shown[5] == '-') == (ends.has('W'), ends.has('E'))

      is_jammed = spots.any(spot => hits.get(spot)?.toward.count() == 0)
      expect shown[3..4] == if is_jammed { "X" } else { height }

      // Each end leads to its own domino's letter. That's before the height, but for the ends that
      // point north and south at a crossing. No other letter is shown.
      dominoes = spots.filter(spot => standing.dominoes.has(spot))
      expect shown.bytes.count(mark => "RBGYrbgy*".has(mark)) == dominoes.size
      if dominoes.is_empty() { expect shown[2] == ' ' }
      if dominoes.size < 2 { expect shown[4] == shown[5] }
      for spot in dominoes {
        domino = standing.dominoes[spot]
        upright = domino.owner.map(owner => initial(owner)) else "*"
        has_fallen = hits.get(spot) is some(hit) and hit.toward.count() > 0
        for end in domino.ends.list() {
          at = if dominoes.size == 2 and end is :north | :south { 4 } else { 2 }
          expect shown[at..at + 1] == if has_fallen { upright.lower_ascii() } else { upright }
        }

        if spot.level is :bridge and shown[2] != shown[4] { bridges.add(domino.ends.letters()) }
      }
    }
  }

  // The rarer cases really were tried.
  for mark in ["X", "(R)", "(B)", "(G)", "(Y)"] { expect seen.contains(mark) }
  expect bridges.has("NS") and bridges.has("EW")
}
