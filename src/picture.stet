// Draws the map in ASCII, in under 80 columns. Each cell is five characters wide, and a line
// between the rows shows the ends that point north and south.
import ./awards { Award }
import ./collapse { Hits }
import ./desert { Desert }
import ./field { Field, Spot }
import ./grid { Cell, Side }

pub const legend = """
  Digits are the sand's height, and . is 0. (2) is an oasis, and * is the hub.
  R B G Y are dominoes, and - | ' , are their ends.
  R2B is a crossing, where red runs east and west, and blue north and south.
  """

pub const aftermath_legend = """
  Fallen dominoes are in lower case, and X is where two waves jammed.
  (R) is an oasis that red won, and (=) is one that was shared.
  """

pub fn draw(desert: Desert, field: Field, hits: Hits = Hits(), awards: [Award] = []) -> Text {
  rows = grid.all_cells().chunks(grid.column_count).map(row => copy row)
  heading = line("", rows[0], cell => "  {grid.column_letter(cell.column)}  ")
  var lines: List<Text> = [heading]
  for index, row in rows {
    lines.push(line("", row, cell => link(field, cell.next(:north), cell)))
    lines.push(line("{index + 1}", row, cell => draw_cell(desert, field, hits, awards, cell)))
  }

  lines.push(line("", rows[rows.size - 1], cell => link(field, cell, none)))
  lines.push(heading)
  lines.join("\n")
}

fn line(label: Str, row: [Cell], draw_one: fn(Cell) -> Text) -> Text {
  "{label.pad_start(2)} {row.map(draw_one).join("")}".trim_end()
}

fn has_end(field: Field, cell: Cell?, side: Side) -> Bool {
  cell is some(here) and field.spot_with_end(here, side) is not none
}

fn link(field: Field, above: Cell?, below: Cell?) -> Text {
  "  {link_mark(has_end(field, above, :south), has_end(field, below, :north))}  "
}

table link_mark(is_from_above: Bool, is_from_below: Bool) -> Str {
  true  | true  => "|"
  true  | false => "'"
  false | true  => ","
  false | false => " "
}

fn draw_cell(desert: Desert, field: Field, hits: Hits, awards: [Award], cell: Cell) -> Text {
  height = if desert.height(cell) == 0 { "." } else { "{desert.height(cell)}" }
  if desert.oases.has(cell) {
    won = awards.first_where(award => award.oasis == cell) else return " ({height}) "
    return if won.winners is [color] { " ({color.letter}) " } else { " (=) " }
  }

  sand = Spot { cell }
  bridge = Spot { cell, level: :bridge }
  west = if has_end(field, cell, :west) { "-" } else { " " }
  east = if has_end(field, cell, :east) { "-" } else { " " }
  is_jammed = [sand, bridge].any(spot => hits.get(spot) is some(hit) and hit.is_jam())
  middle = if is_jammed { "X" } else { height }

  // At a crossing, the domino that runs east and west comes first.
  (first, second) = if field.has_end(bridge, :west) { (bridge, sand) } else { (sand, bridge) }
  "{west}{letter(field, hits, first) else " "}{middle}{letter(field, hits, second) else east}{east}"
}

fn letter(field: Field, hits: Hits, spot: Spot) -> Text? {
  upright = (try field.dominoes.get(spot)).owner?.letter else "*"
  if hits.get(spot) is some(hit) and not hit.is_jam() { upright.lower_ascii() } else { upright }
}
