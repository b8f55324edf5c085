// The map that a seed gives: the height of the sand, and where the oases are.
import random
import ./grid { Cell, column_count, row_count }

const oasis_count = 7
const dune_count = 9
const min_steps_from_middle = 5  // The first player can't reach an oasis in one turn.
const min_steps_between_oases = 4

pub type Seed = Int where 0 <= it
pub type Height = Int where 0 <= it <= 6

pub data Desert {
  heights: [[Height; column_count]; row_count],
  oases: List<Cell>,  // in reading order
}

pub fn Desert.height(self, cell: Cell) -> Height { @heights[cell.row][cell.column] }

// How many ticks a domino takes to strike a neighbor that stands `rise` higher. A climb costs more
// than the same descent saves, so the way around a dune can beat the way over it.
pub table ticks_to_fall(rise: Int) -> Int {
  ..=-2 => 1
  -1    => 2
  0     => 3
  1     => 5
  else  => 8
}

pub const slowest_fall = 8

// Dominoes fall faster downhill, and slower uphill.
claim every rise: Int { (rise < 0) == (ticks_to_fall(rise) < ticks_to_fall(0)) }
claim every rise: Int { (rise > 0) == (ticks_to_fall(rise) > ticks_to_fall(0)) }

// No fall is instant, and none takes longer than `slowest_fall`.
claim every rise: Int { 1 <= ticks_to_fall(rise) <= slowest_fall }

pub fn generate(seed: Seed) -> Desert {
  // There are seven different oases, and none is near the hub, whose fall would be nobody's.
  claim result.oases.size == 7
  claim every oasis in result.oases {
    result.oases.count_of(oasis) == 1 and oasis.steps_to(grid.middle) >= 5
  }

  var rng = random.new(seed)
  var desert = Desert { heights: [[0; column_count]; row_count], oases: pick_oases(edit rng) }
  cells = grid.all_cells()
  for crest in rng.sample(cells, dune_count) {
    dune = Dune { crest, peak: rng.between(2, 6), slant: rng.between(-1, 1) }
    for cell in cells {
      desert.heights[cell.row][cell.column] = max(desert.height(cell), dune.height_at(cell))
    }
  }

  desert
}

// A ridge that runs roughly north and south. It leans east by `slant` columns in every two rows.
data Dune { crest: Cell, peak: Height, slant: Int }

// The wind is from the west, so the western slope is gentle and the eastern one is steep. Beyond
// the dune's foot, the result is negative.
fn Dune.height_at(self, cell: Cell) -> Int {
  south = cell.row - @crest.row
  east = cell.column - @crest.column - @slant * south / 2
  @peak - south.abs() - if east < 0 { -east } else { 2 * east }
}

fn pick_oases(edit rng: random.Rng) -> List<Cell> {
  claim result.size == oasis_count
  claim every oasis in result { result.count_of(oasis) == 1 and suits_an_oasis(oasis) }

  var sites = grid.all_cells().filter(cell => suits_an_oasis(cell))

  // Early picks may leave no room for the rest, and then it starts again.
  loop {
    invariant every site in sites { suits_an_oasis(site) }

    rng.shuffle(edit sites)
    var oases = List<Cell>()
    for site in sites {
      invariant every oasis in oases { oases.count_of(oasis) == 1 and suits_an_oasis(oasis) }

      if oases.all(oasis => oasis.steps_to(site) >= min_steps_between_oases) { oases.push(site) }
      if oases.size == oasis_count { return oases.sorted_by(cell => (cell.row, cell.column)) }
    }
  }
}

// An oasis is off the edge, so that it can be reached from all four sides.
fn suits_an_oasis(cell: Cell) -> Bool {
  0 < cell.column < column_count - 1
    and 0 < cell.row < row_count - 1
    and cell.steps_to(grid.middle) >= min_steps_from_middle
}

test "every map has slopes, and seven oases that are apart and out of early reach" (seed: Seed) {
  desert = generate(seed)
  expect desert == generate(seed)
  expect grid.all_cells().any(cell => desert.height(cell) != desert.height(grid.middle))
  expect desert.oases.size == 7
  for oasis in desert.oases {
    expect oasis.steps_to(grid.middle) >= 5
    expect desert.oases.count(other => other.steps_to(oasis) < 4) == 1
    expect grid.Side.all.all(side => oasis.next(side) is not none)
  }
}

expect generate(1) != generate(2)
