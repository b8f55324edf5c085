// Tells the end of a game: the pushes, the collapse tick by tick, and the scores.
import ./awards { Award }
import ./collapse { Hit, Hits, Push }
import ./field { Color, Field, Spot }
import ./game { Game }
import ./laws
import ./picture

// What players are shown at one tick.
pub data Frame { tick: Int, lines: Text }

data Outcome { pushes: Map<Color, Push>, hits: Hits, won: List<Award> }

fn outcome(game: Game) -> Outcome? {
  claim (result is not none) == (game.stage is :over)

  // Every player's push counts.
  claim if result is some(end) and game.revealed_pushes() is some(chosen) {
    identical(end.pushes, chosen)
      and every _, push in chosen { end.hits.get(push.spot) is some(hit) and hit.tick == 0 }
  }

  // It's the lawful collapse of this game's field from just those pushes, and it's scored rightly.
  claim if result is some(end) {
    laws.is_lawful(game.desert, game.field, end.pushes.values(), end.hits)
      and awards.are_due(game.desert, game.field, end.hits, end.won)
  }

  pushes = try game.revealed_pushes()
  hits = collapse.play(game.desert, game.field, pushes.values())
  Outcome { pushes, hits, won: awards.award_all(game.desert, game.field, hits) }
}

// Returns the frames in order, or none if the game isn't over.
pub fn frames(game: Game) -> List<Frame>? {
  claim (result is not none) == (game.stage is :over)

  Outcome { pushes, hits, won } = try outcome(game)
  ticks = Set.of(hits.map((_, hit) => hit.tick) + won.map(award => award.tick)).keys().sorted()

  reveal_lines = game.colors().map(color => push_line(color, pushes.get(color)))
  var all: List<Frame> = [Frame { tick: 0, lines: reveal_lines.join("\n") }]
  spots = game.field.spots()
  for tick in ticks {
    falls = spots
      .filter(spot => hits.get(spot)?.tick == tick)
      .map(spot => fall(game.field, spot, hits[spot]))
    arrivals = won.filter(award => award.tick == tick).map(award => arrival(award))
    all.push(Frame { tick, lines: "tick {tick}: {(falls + arrivals).join(", ")}" })
  }

  all.push(Frame { tick: all[all.size - 1].tick, lines: ending(game, hits, won) })
  all
}

fn push_line(color: Color, choice: Push?) -> Text {
  push = choice else return "{color.name} makes no push."
  "{color.name} pushes {push.spot.cell.name()} {push.toward.letter}."
}

fn fall(field: Field, spot: Spot, hit: Hit) -> Text {
  domino = "{field.dominoes[spot].owner?.name else "hub"} {spot.cell.name()}"
  if hit.is_jam() { "{domino} jams" } else { "{domino} falls {hit.toward.letters()}" }
}

fn arrival(award: Award) -> Text {
  verb = if award.winners.size == 1 { "WINS" } else { "SHARE" }
  "{joined_by_and(award.winners)} {verb} the oasis at {award.oasis.name()}"
}

fn joined_by_and(colors: [Color]) -> Text { colors.map(color => color.name).join(" and ") }

fn ending(game: Game, hits: Hits, won: [Award]) -> Text {
  scores = game.colors().map(color => "{color.name} {awards.water_of(won, color)}")
  """
    {picture.draw(game.desert, game.field, hits, won)}
    {picture.aftermath_legend}
    Water: {scores.join(", ")}.
    Game over: {verdict(awards.leaders(won))}
    """
}

fn verdict(leaders: [Color]) -> Text {
  match leaders {
    [] => "nobody reached an oasis."
    [winner] => "{winner.name} wins."
    tied => "{joined_by_and(tied)} share the win."
  }
}

test "the verdict names all the leaders, and nobody else" {
  leaders = Color.all.filter(_ => each(true, false))
  text = verdict(leaders)
  expect Color.all.filter(color => text.words().has(color.name)) == leaders
  expect text.ends_with("share the win.") == (leaders.size > 1)
}
