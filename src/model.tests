// Compares the collapse and the awards with a model that's written from the rules alone. The real
// code asks each domino whether it's struck. The model follows each wave forward instead.
import random
import ./awards
import ./collapse { Push }
import ./desert { Desert }
import ./field { Color, Field, Spot }
import ./grid { Cell }
import ./helpers

// A wave that will enter a cell. Its heading is one of N, E, S and W.
pub data Wave { tick: Int, x: Int, y: Int, heading: u8, owner: Color? }

// `falls` has each hit domino's tick and headings, and `waves` has every wave that there ever was.
pub data Model { falls: Map<Spot, (Int, Text)> = Map(), waves: List<Wave> = [] }

table turned_around(heading: u8) -> u8 {
  'N'  => 'S'
  'S'  => 'N'
  'E'  => 'W'
  else => 'E'
}

fn Model.topple(edit self, map: Desert, standing: Field, spot: Spot, tick: Int, headings: Str) {
  @falls[spot] = (tick, headings)
  for heading in headings.bytes {
    x = spot.cell.column + Int(heading == 'E') - Int(heading == 'W')
    y = spot.cell.row + Int(heading == 'S') - Int(heading == 'N')
    if not (0 <= x < 15 and 0 <= y < 11) { continue }

    rise = map.heights[y][x] - map.heights[spot.cell.row][spot.cell.column]
    delay = [1, 2, 3, 5, 8][rise.clamp(-2, 2) + 2]
    @waves.push(Wave { tick: tick + delay, x, y, heading, owner: standing.dominoes[spot].owner })
  }
}

pub fn run_model(map: Desert, standing: Field, pushes: [Push]) -> Model {
  var model = Model {}
  for push in pushes {
    is_opposed = pushes.any(other => other.spot == push.spot and other.toward != push.toward)
    if model.falls.has(push.spot) { continue }
    model.topple(map, standing, push.spot, 0, if is_opposed { "" } else { push.toward.letter })
  }

  var now = 0
  while model.waves.map(wave => wave.tick).filter(tick => tick > now).min() is some(next) {
    now = next
    arriving = model.waves.filter(wave => wave.tick == now)
    for spot, domino in standing.dominoes {
      ends = domino.ends.letters()
      entries = arriving
        .filter(wave => wave.x == spot.cell.column and wave.y == spot.cell.row)
        .map(wave => turned_around(wave.heading))
        .filter(end => ends.has(end))
      if entries.is_empty() or model.falls.has(spot) { continue }

      onward = ends.bytes.filter(end => entries.size == 1 and end != entries[0])
      model.topple(map, standing, spot, now, onward.utf8_lossy())
    }
  }

  model
}

// Returns the tick on which the oasis is first reached, and the colors that reach it then.
pub fn Model.first_to(self, oasis: Cell) -> (Int, List<Color>)? {
  waves = @waves.filter(wave => wave.x == oasis.column and wave.y == oasis.row)
  first = try waves.map(wave => wave.tick).min()
  (first, Color.all.filter(color => waves.any(wave => wave.tick == first and wave.owner == color)))
}

pub fn Model.water(self, oases: [Cell], color: Color) -> Int {
  oases.sum(oasis => {
    (_, tied) = @first_to(oasis) else return 0
    if tied.has(color) { 12 / tied.size } else { 0 }
  })
}

test "random fields collapse and score as the model says" {
  var jam_count = 0, tie_count = 0, bridge_count = 0
  for seed in 0..200 {
    var rng = random.new(seed)
    map = desert.generate(seed)
    standing = helpers.random_field(edit rng, map, 20 * seed)
    pushes = List.filled_by(rng.between(1, 4), _ => {
      spot = rng.choice(standing.spots()) else panic("the hub is always there")
      Push { spot, toward: rng.choice(standing.dominoes[spot].ends.list()) else panic("no end") }
    })

    model = run_model(map, standing, pushes)
    hits = collapse.play(map, standing, pushes)
    falls = Map.of_pairs(hits.map((spot, hit) => (spot, (hit.tick, hit.toward.letters()))))
    expect falls == model.falls

    won = awards.award_all(map, standing, hits)
    for color in Color.all {
      expect awards.water_of(won, color) == model.water(map.oases, color)
    }

    jam_count += hits.count((_, hit) => hit.is_jam())
    bridge_count += hits.count((spot, _) => spot.level is :bridge)
    tie_count += won.count(award => award.winners.size > 1)
  }

  // The rarer cases really were tried.
  expect jam_count > 0 and tie_count > 0 and bridge_count > 0
}
