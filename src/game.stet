// One game, from the first seat to the last push: whose move it is, and what they may do.
part game/specs

import ./collapse { Push }
import ./desert { Desert, Seed }
import ./field { Color, Field, Piece, Spot }
import ./grid { Cell, Side }

pub const pieces_per_turn = 3
const undos_per_turn = 3
pub const max_turns = 50  // Two players could fill the map in fewer.

pub type PlayerCount = Int where 2 <= it <= 4
pub type TurnCount = Int where 1 <= it <= max_turns

// `turns` is how many each player gets.
pub data Setup { player_count: PlayerCount, turns: TurnCount, seed: Seed }

pub type Stage = gathering | building(turn: Int, color: Color) | pushing | over

// A player lapses if their time runs out while they're away. One who has a seat and hasn't lapsed
// is active, even while they're away. Only active players get turns, and have their pushes awaited.
pub type Presence = connected | away | lapsed

// A piece that can still be taken back. A fork may have replaced a domino, so it isn't enough to
// clear the cell.
data Placement { cell: Cell, piece: Piece, field_before: Field }

pub table Refusal | message: Str {
  no_seat         | "that game has already begun"
  not_building    | "this isn't the time to build"
  not_your_turn   | "it isn't your turn"
  nothing_to_undo | "you have no piece to take back"
  no_undos_left   | "you've already taken back three pieces this turn"
  not_pushing     | "this isn't the time to push"
  already_chosen  | "you've already chosen your push"
  no_such_end     | "no domino there has an end on that side"
}

pub type Game {
  pub readonly setup: Setup,
  pub readonly desert: Desert,
  pub readonly field: Field,
  pub readonly stage: Stage = :gathering,
  pub readonly pieces_left: Int = 0,  // in this turn
  undos_left: Int = 0,                // in this turn
  placements: List<Placement> = [],   // in this turn, oldest first
  pub readonly seated: Map<Color, Presence> = Map(),
  pushes: Map<Color, Push> = Map(),  // Other modules only get these from `revealed_pushes`.
}
  // Nothing but `undo` takes a domino away. Only that and a piece change the field at all.
  claim every pub method except [undo] { field.keeps_dominoes(old @field, @field) }
  claim every pub method except [stand, undo] { identical(@field, old @field) }
  claim every pub method { @setup == old @setup and identical(@desert, old @desert) }

  // Not even `undo` touches a turn that has ended.
  claim every pub method { keeps_final_pieces(old self, self) }
  claim every pub method {
    identical(final_field(self), if @stage == old @stage { final_field(old self) } else { @field })
  }

  // A turn has three pieces and three undos. The field has changed by just the pieces that count.
  claim if @stage is :building(_, color) {
    @pieces_left >= 1
      and @placements.size + @pieces_left == 3
      and 0 <= @undos_left <= 3
      and is_built_by(self, color)
  } else {
    @placements.is_empty()
  }
  claim every pub method except [undo] {
    if @stage == old @stage { @undos_left == old @undos_left }
  }
  claim every pub method except [stand, undo] {
    if @stage == old @stage { identical(@placements, old @placements) }
  }

  // A push is at the end of a domino, and once it's chosen, nothing changes or drops it.
  claim if @stage is :gathering | :building(_, _) { @pushes.is_empty() }
  claim every _, push in @pushes { @field.has_end(push.spot, push.toward) }
  claim every pub method {
    every color, push in old @pushes { @pushes.get(color) == push }
  }
  claim every pub method except [choose_push] { identical(@pushes, old @pushes) }

  // A game is only over once every active player has chosen, or the time to push has run out.
  claim every pub method {
    if @stage is :over and old @stage is not :over { old @stage is :pushing }
  }
  claim every pub method except [stop_waiting] {
    if @stage is :over and old @stage is not :over { have_all_chosen(self) }
  }

  // A game never goes back, and a player keeps their seat until they leave.
  claim if @stage is :building(turn, _) { 1 <= turn <= @setup.turns }
  claim every pub method { progress(self) >= progress(old self) }
  claim every pub method except [sit, leave] {
    every color: Color { @seated.has(color) == (old @seated).has(color) }
  }

pub fn Game.new(setup: Setup) -> Game {
  Game { setup, desert: desert.generate(setup.seed), field: Field() }
}

// Returns the game's colors in the order of play, including those of players who have left.
pub fn Game.colors(self) -> List<Color> { copy Color.all[..@setup.player_count] }

// Takes the first free seat. The game begins when the last is taken.
pub fn Game.sit(edit self) -> Color fails Refusal {
  // Two players never get one color.
  claim if succeeds { not (old @seated).has(result) and @seated.has(result) }

  // The game begins when it's full, with the first seat's first turn.
  claim succeeds == (old @stage is :gathering)
  claim if fails { identical(self, old self) }
  claim every color, presence in old @seated { @seated.get(color) == presence }
  claim if succeeds {
    if @seated.size == @setup.player_count { has_moved_on(self, 0) } else { @stage is :gathering }
  }

  if @stage is not :gathering { fail Refusal.no_seat }
  color = @colors().first_where(each => not @seated.has(each)) else panic("a full game has begun")
  @seated[color] = :connected
  if @seated.size == @setup.player_count { @begin_turn(1, 0) }
  color
}

// The player's dominoes stay, and so does a push that they've chosen.
pub fn Game.leave(edit self, color: Color) {
  // The game doesn't wait for a player who has left.
  claim not @waits_for(color)
  claim match old @stage {
    :building(_, builder) if builder == color => has_moved_on(self, progress(old self))
    :pushing => (@stage is :over) == have_all_chosen(self)
    else => @stage == old @stage and @pieces_left == old @pieces_left
  }

  // Nobody else loses a seat.
  claim every each: Color {
    @seated.has(each) == (each != color and (old @seated).has(each))
  }

  claim every each: Color {
    is_active(self, each) == (each != color and is_active(old self, each))
  }

  @seated.swap_remove(color)
  match @stage {
    :building(turn, builder) => if builder == color { @begin_turn(turn, Int(color) + 1) }
    :pushing => @end_if_all_have_chosen()
    :gathering | :over => {}
  }
}

// The game still waits for a player who's away.
pub fn Game.cut_off(edit self, color: Color) {
  require @seated.has(color)
  claim only_changes_presence(old self, self, color) and @seated.get(color) == :away

  @seated[color] = :away
}

pub fn Game.come_back(edit self, color: Color) {
  require @seated.has(color)
  claim only_changes_presence(old self, self, color) and @seated.get(color) == :connected

  @seated[color] = :connected
}

// Returns the players who have a seat but no connection, in seat order.
pub fn Game.away(self) -> List<Color> {
  @colors().filter(color => @seated.get(color) is some(presence) and presence is not :connected)
}

// Returns whether everyone has left or lapsed.
pub fn Game.is_abandoned(self) -> Bool {
  claim result == every color: Color { not is_active(self, color) }

  @next_player(0) is none
}

fn Game.is_active(self, color: Color) -> Bool {
  @seated.get(color) is some(presence) and presence is not :lapsed
}

fn Game.waits_for(self, color: Color) -> Bool {
  match @stage {
    :building(_, builder) => builder == color
    :pushing => @is_active(color) and not @pushes.has(color)
    :gathering | :over => false
  }
}

pub fn Game.awaited(self) -> List<Color> { @colors().filter(color => @waits_for(color)) }

pub fn Game.stand(edit self, color: Color, cell: Cell, piece: Piece) {
  // Nobody builds out of turn, and a move that's refused costs nothing.
  claim if succeeds { old @stage is :building(_, builder) and builder == color }
  claim if fails { identical(self, old self) }

  // In their turn, a player can stand any piece that fits.
  claim if old @stage is :building(_, builder) and builder == color {
    succeeds == field.fits(old @field, @desert, cell, piece)
  }

  claim if succeeds { field.is_stood(old @field, @field, color, cell, piece) }

  // The turn ends with its last piece.
  claim if succeeds {
    if old @pieces_left == 1 {
      has_moved_on(self, progress(old self))
    } else {
      @stage == old @stage and @pieces_left == old @pieces_left - 1
    }
  }

  turn = @turn_of(color)
  var extended = copy @field
  extended.stand(@desert, color, cell, piece)
  if @pieces_left == 1 {
    // The last piece is final at once, so it gets no Placement. The turn has to end first: Game's
    // claim must hold at that call, and until then it says that the placements explain the field.
    @begin_turn(turn, Int(color) + 1)
    @field = extended
  } else {
    @placements.push(Placement { cell, piece, field_before: replace(edit @field, extended) })
    @pieces_left -= 1
  }
}

// Takes back the latest piece of this turn that still stands, and returns it.
pub fn Game.undo(edit self, color: Color) -> (Cell, Piece) fails Refusal {
  // In their turn, a player can take back what they've stood in it, three times.
  claim succeeds
    == (old @stage is :building(_, builder)
      and builder == color
      and old @pieces_left < 3
      and old @undos_left > 0)
  claim if fails { identical(self, old self) }
  claim @stage == old @stage
  claim if succeeds {
    @pieces_left == old @pieces_left + 1 and @undos_left == old @undos_left - 1
  }

  // It's the latest piece that goes, and the earlier ones can go next.
  claim if succeeds {
    identical(
      old @placements,
      @placements + [Placement { cell: result.0, piece: result.1, field_before: @field }],
    )
  }

  // The field loses just the piece that's named, and no other player loses a domino.
  claim if succeeds {
    field.is_stood(@field, old @field, color, result.0, result.1)
  }

  claim every spot, was in (old @field).dominoes {
    was.owner == color or (@field.dominoes.get(spot) is some(now) and now.owner == was.owner)
  }

  _ = @turn_of(color)
  if @placements.is_empty() { fail Refusal.nothing_to_undo }
  if @undos_left == 0 { fail Refusal.no_undos_left }

  Placement { cell, piece, field_before } = @placements.remove(@placements.size - 1)
  @field = field_before
  @pieces_left += 1
  @undos_left -= 1
  (cell, piece)
}

// Ends the player's turn early.
pub fn Game.pass(edit self, color: Color) fails Refusal {
  // Nobody can end another player's turn.
  claim succeeds == (old @stage is :building(_, builder) and builder == color)
  claim if fails { identical(self, old self) }
  claim if succeeds { has_moved_on(self, progress(old self)) }

  @begin_turn(@turn_of(color), Int(color) + 1)
}

fn Game.turn_of(self, color: Color) -> Int fails Refusal {
  :building(turn, builder) = @stage else fail Refusal.not_building
  if builder != color { fail Refusal.not_your_turn }
  turn
}

// Gives the move to the first active player from this seat on, or else to the first in the next
// turn. After the last turn, it's time to push.
fn Game.begin_turn(edit self, turn: Int, first_seat: Int) {
  proved require 1 <= turn <= @setup.turns, @pushes.is_empty()

  @pieces_left = pieces_per_turn
  @undos_left = undos_per_turn
  @placements.clear()
  if @next_player(first_seat) is some(color) {
    @stage = :building(turn, color)
  } else if turn < @setup.turns and @next_player(0) is some(color) {
    @stage = :building(turn + 1, color)
  } else {
    @stage = :pushing
  }
}

fn Game.next_player(self, first_seat: Int) -> Color? {
  Color.all.first_where(color => Int(color) >= first_seat and @is_active(color))
}

// At a crossing, the side says which of its two dominoes is meant.
pub fn Game.choose_push(edit self, color: Color, cell: Cell, toward: Side) fails Refusal {
  // Each player can push once, at any end of any domino, and can't push for another.
  claim succeeds
    == (old @stage is :pushing
      and not (old @pushes).has(color)
      and (@field.has_end(Spot { cell }, toward)
        or @field.has_end(Spot { cell, level: :bridge }, toward)))
  claim if fails { identical(self, old self) }
  claim if succeeds {
    @pushes.get(color) is some(push) and push.spot.cell == cell and push.toward == toward
  }

  claim every other: Color {
    other == color or @pushes.get(other) == (old @pushes).get(other)
  }

  // A push ends the game just when no other player still has to choose.
  claim if succeeds { (@stage is :over) == have_all_chosen(self) }

  if @stage is not :pushing { fail Refusal.not_pushing }
  if @pushes.has(color) { fail Refusal.already_chosen }
  spot = @field.spot_with_end(cell, toward) else fail Refusal.no_such_end
  @pushes[color] = Push { spot, toward }
  @end_if_all_have_chosen()
}

// Moves on without those whom the game is waiting for. They lose the rest of a turn, or their push.
pub fn Game.stop_waiting(edit self) {
  // Each wait that runs out brings the end nearer, so a silent player can't hold up a game.
  claim match old @stage {
    :building(_, _) => has_moved_on(self, progress(old self))
    :pushing => @stage is :over
    :gathering | :over => identical(self, old self)
  }

  // Only a player who's away as their own turn runs out lapses.
  claim every color, presence in old @seated {
    is_late = old @stage is :building(_, builder) and builder == color
    @seated.get(color) == if is_late and presence is :away { Presence.lapsed } else { presence }
  }

  match @stage {
    :building(turn, color) => {
      if @seated.get(color) == :away { @seated[color] = :lapsed }
      @begin_turn(turn, Int(color) + 1)
    }
    :pushing => @stage = :over
    :gathering | :over => {}
  }
}

fn Game.end_if_all_have_chosen(edit self) {
  if Color.all.all(color => not @waits_for(color)) { @stage = :over }
}

pub fn Game.revealed_pushes(self) -> Map<Color, Push>? {
  // The pushes are secret until the game is over, and then none is left out.
  claim (result is not none) == (@stage is :over)
  claim if result is some(revealed) { identical(revealed, @pushes) }

  if @stage is :over { @pushes } else { none }
}
