// Follows one game from the rules alone, and says what its players should be sent. It takes the
// map, which pieces fit and how they're drawn from the real code, and the collapse from the model.
import random
import ./awards
import ./collapse { Push }
import ./desert { Desert }
import ./field { Color, Field, Piece }
import ./grid { Cell, Side, Sides }
import ./helpers
import ./model
import ./moves { Move }
import ./picture

pub type Action =
  | move(Color, line: Text, Move)
  | leave(Color)
  | quit(Color)
  | drop(Color)
  | rejoin(Color)
  | take_over(Color)
  | dawdle
  | time_up

pub data Referee {
  colors: List<Color>,
  turns: Int,
  map: Desert,
  seated: List<Color>,
  turns_left: List<(Int, Color)>,  // The first is being taken. With none left, it's time to push.
  away: Set<Color> = Set(),
  lapsed: Set<Color> = Set(),  // These are away too.
  standing: Field = Field(),
  pieces: List<(Color, Cell, Piece)> = [],  // all that were stood and not taken back
  pieces_stood: Int = 0,                    // of those, in this turn
  undo_count: Int = 0,                      // in this turn
  taken_back: List<Piece> = [],
  pushes: Map<Color, Push> = Map(),
  is_over: Bool = false,
}

pub fn Referee.new(player_count: Int, turns: Int, seed: Int) -> Referee {
  colors = copy Color.all[..player_count]
  turns_left =
    List.filled_by(turns * player_count, i => (i / player_count + 1, colors[i % player_count]))
  Referee { colors, turns, map: desert.generate(seed), seated: colors, turns_left }
}

// This changes whenever a new clock should start.
pub fn Referee.stage(self) -> (Int, Color)? { @turns_left.first() }

pub fn Referee.awaited(self) -> List<Color> {
  if @stage() is some((_, color)) { return [color] }
  @seated.filter(color => not @pushes.has(color) and not @lapsed.has(color))
}

pub fn Referee.connected(self) -> List<Color> { @seated.filter(color => not @away.has(color)) }

pub fn Referee.is_unscored(self) -> Bool { @seated.all(color => @lapsed.has(color)) }

// Returns all that the connected players are sent, or none if there's no news.
pub fn Referee.apply(edit self, action: Action) -> Text? {
  before = @stage()
  news: Text = match action {
    :move(color, _, move) => try @make(color, move)
    :leave(color) | :quit(color) => {
      @seated.retain(each => each != color)
      @turns_left.retain(((_, each)) => each != color)
      "{color.name} leaves."
    }
    :drop(color) => {
      @away.add(color)
      "{color.name} is cut off."
    }
    :rejoin(color) => {
      @away.swap_remove(color)
      @lapsed.swap_remove(color)
      "{color.name} is back."
    }
    :take_over(_) | :dawdle => return none
    :time_up => {
      late = names(@awaited(), ", ")
      if before is some((_, color)) and @away.has(color) { @lapsed.add(color) }
      if before is none { @is_over = true } else { @turns_left.remove(0) }
      "Time is up for {late}."
    }
  }

  while @stage() is some((_, color)) and @lapsed.has(color) { @turns_left.remove(0) }
  if @is_over or @awaited().is_empty() {
    @is_over = true
    return "{news}\n{@ending()}"
  }

  if @stage() == before { return "{news}\n{@status()}\n" }
  @pieces_stood = 0
  @undo_count = 0
  "{news}\n{picture.draw(@map, @standing)}\n{@status()}\n"
}

fn Referee.make(edit self, color: Color, move: Move) -> Text? {
  if not @awaited().has(color) or (move is :push(_, _)) != (@stage() is none) { return none }
  match move {
    :stand(cell, piece) => {
      @standing.stand(@map, color, cell, piece) catch _ { return none }
      @pieces.push((color, cell, piece))
      @pieces_stood += 1
      if @pieces_stood == 3 { @turns_left.remove(0) }
      "{color.name} stands a {spelled(cell, piece, " at ")}."
    }
    :undo => @take_back(color)
    :pass => {
      @turns_left.remove(0)
      "{color.name} passes."
    }
    :push(cell, toward) => {
      @pushes[color] = Push { spot: try @standing.spot_with_end(cell, toward), toward }
      "{color.name} has chosen a push."
    }
  }
}

// The field is built again from the hub, as if the piece had never been stood.
fn Referee.take_back(edit self, color: Color) -> Text? {
  if @pieces_stood == 0 or @undo_count == 3 { return none }
  (_, cell, piece) = @pieces.pop() else panic("a piece was stood")
  @pieces_stood -= 1
  @undo_count += 1
  @taken_back.push(piece)
  @standing = Field()
  for (owner, site, kept) in @pieces {
    @standing.stand(@map, owner, site, kept) catch _ { panic("it fitted before") }
  }

  "{color.name} takes back the {spelled(cell, piece, " ").cut(' ').0} at {cell.name()}."
}

fn Referee.status(self) -> Text {
  (turn, color) =
    @stage() else return "Time to push, in secret. Waiting for {names(@awaited(), ", ")}."
  pieces = ["3 pieces", "2 pieces", "1 piece"][@pieces_stood]
  "Turn {turn} of {@turns}: {color.name} may stand {pieces}."
}

// The reply to `map`.
pub fn Referee.view(self, color: Color) -> Text {
  var text = "{picture.draw(@map, @standing)}\n{picture.legend}\n"
  away = @colors.filter(each => @away.has(each))
  if not away.is_empty() { text.add("Away: {names(away, ", ")}.\n") }
  "{text}You are {color.name}. {@status()}\n"
}

pub fn Referee.ending(self) -> Text {
  var lines = @colors.map(color => {
    push = @pushes.get(color) else return "{color.name} makes no push."
    "{color.name} pushes {push.spot.cell.name()} {push.toward.letter}."
  })

  waves = model.run_model(@map, @standing, @pushes.values())
  var events = @standing.spots().filter_map(spot => {
    (tick, headings) = try waves.falls.get(spot)
    domino = "{@standing.dominoes[spot].owner?.name else "hub"} {spot.cell.name()}"
    (tick, if headings.is_empty() { "{domino} jams" } else { "{domino} falls {headings}" })
  })

  for oasis in @map.oases {
    (tick, first) = waves.first_to(oasis) else continue
    verb = if first.size == 1 { "WINS" } else { "SHARE" }
    events.push((tick, "{names(first, " and ")} {verb} the oasis at {oasis.name()}"))
  }

  for tick in Set.of(events.map(event => event.0)).keys().sorted() {
    lines.push(
      "tick {tick}: {events.filter(event => event.0 == tick).map(event => event.1).join(", ")}"
    )
  }

  hits = collapse.play(@map, @standing, @pushes.values())
  lines.push(picture.draw(@map, @standing, hits, awards.award_all(@map, @standing, hits)))
  lines.push(picture.aftermath_legend)

  water = @colors.map(color => waves.water(@map.oases, color))
  best = @colors.filter(color => water[Int(color)] == water.max())
  lines.push("Water: {@colors.map(color => "{color.name} {water[Int(color)]}").join(", ")}.")
  lines.push(
    if water.sum() == 0 {
      "Game over: nobody reached an oasis."
    } else {
      "Game over: {names(best, " and ")} {if best.size == 1 { "wins" } else { "share the win" }}."
    }
  )

  "{lines.join("\n")}\n"
}

fn names(colors: [Color], between: Str) -> Text { colors.map(color => color.name).join(between) }

fn spelled(cell: Cell, piece: Piece, at: Str) -> Text {
  match piece {
    :domino(ends) => "domino{at}{cell.name()} {ends.letters()}"
    :fork(ends) => "fork{at}{cell.name()} {ends.letters()}"
    :crossing => "crossing{at}{cell.name()}"
  }
}

// Most are by a player who has just stood a piece. Returns none if it's time for another action.
pub fn Referee.pick_undo(self, edit rng: random.Rng) -> Action? {
  if not rng.chance(if @pieces_stood > 0 { 0.5 } else { 0.1 }) { return none }
  color = try rng.choice(if rng.chance(0.8) { @awaited() } else { @seated })
  if @away.has(color) { none } else { :move(color, "undo", :undo) }
}

// Like `pick`, for players whose connections come and go.
pub fn Referee.pick_with_drops(self, edit rng: random.Rng) -> Action {
  is_stuck = @awaited().all(color => @away.has(color))
  if not is_stuck and rng.chance(0.75) { return @pick(edit rng) }
  if is_stuck and rng.chance(0.4) { return :time_up }

  color = @seated[rng.below(@seated.size)]
  if @away.has(color) { return :rejoin(color) }
  if rng.chance(0.2) { :take_over(color) } else { :drop(color) }
}

// Most actions are a fair move by a player who's awaited. The rest may well be refused.
pub fn Referee.pick(self, edit rng: random.Rng) -> Action {
  is_pushing = @stage() is none
  anyone = @connected()[rng.below(@connected().size)]
  movers = @awaited().filter(color => not @away.has(color))
  awaited = movers[rng.below(movers.size)]
  may_leave = @seated.size > 1 and (is_pushing or rng.chance(0.3))
  match rng.below(30) {
    0 if may_leave => :leave(anyone)
    1 if may_leave => :quit(anyone)
    2 => :time_up
    3 | 4 => :dawdle
    5 => :move(anyone, "pass", :pass)
    6 => @pick_push(edit rng, anyone)
    7 | 8 => standing_action(anyone, @pick_piece(edit rng))
    _ if is_pushing => @pick_push(edit rng, awaited)
    else => standing_action(awaited, @pick_good_piece(edit rng, awaited))
  }
}

fn standing_action(color: Color, placed: (Cell, Piece)) -> Action {
  (cell, piece) = placed
  :move(color, spelled(cell, piece, " "), :stand(cell, piece))
}

fn Referee.pick_push(self, edit rng: random.Rng, color: Color) -> Action {
  cell = @standing.spots()[rng.below(@standing.dominoes.size)].cell
  side = Side.all[rng.below(4)]
  :move(color, "push {cell.name()} {side.letter}", :push(cell, side))
}

fn Referee.pick_piece(self, edit rng: random.Rng) -> (Cell, Piece) {
  near = @standing.dominoes.keys()[rng.below(@standing.dominoes.size)].cell
  ends = Sides.such_that(_ => rng.chance(0.6))
  (near.next(Side.all[rng.below(4)]) else near, helpers.piece_with(ends))
}

// Each color builds toward an oasis, so that there's something to score.
fn Referee.pick_good_piece(self, edit rng: random.Rng, color: Color) -> (Cell, Piece) {
  goal = @map.oases.sorted_by(oasis => oasis.steps_to(grid.middle))[Int(color) % 3]
  tries = List.filled_by(60, _ => @pick_piece(edit rng))
  for (cell, piece) in tries.sorted_by(((cell, _)) => cell.steps_to(goal)) {
    var trial = copy @standing
    trial.stand(@map, color, cell, piece) catch _ { continue }
    return (cell, piece)
  }

  tries[0]
}
