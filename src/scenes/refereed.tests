// Random games, in which all that the players are sent is compared with what src/referee.tests
// says.
import random
import server/scenarios { checkpoint, close, wait, write_bytes }
import ../field { Color }
import ../main { with_server }
import ../referee { Action, Referee }
import ./clients { key_in, no_such_key, receive, rejoin, send, taken_over, watch }

// Takes the action through the server, where each player's connection is named for their color.
// Returns the reply to a move or a `rejoin`. `stage_began` is when the current clock started.
fn perform(action: Action, keys: [Text], stage_began: Int, witness: Color?) -> Text {
  match action {
    :move(color, line, _) => return send(color.name, "{line}\n")
    :leave(color) => expect send(color.name, "leave\n") == "You left the game.\n"
    :quit(color) => {
      expect send(color.name, "quit\n") == "Goodbye.\n"
      close(color.name)
      _ = receive(color.name)
    }
    :drop(color) => close(color.name)
    :rejoin(color) => return rejoin(color.name, keys[Int(color)], "2")
    :take_over(color) => {
      _ = rejoin("spare", keys[Int(color)], "2")
      expect receive(color.name) == taken_over
      reply = rejoin(color.name, keys[Int(color)], "2")
      close("spare")
      return reply
    }
    :dawdle => if checkpoint().at - stage_began < 150_000 { wait(60s) }
    :time_up => {
      wait(Duration.from_ms(stage_began + 297_000 - checkpoint().at))
      expect receive(witness?.name else "onlooker") == ""
      wait(3s)
    }
  }

  ""
}

fn expect_welcome(reply: Str, judge: Referee, color: Color, stage_began: Int) {
  (welcome, clock) = reply.cut_text("You have ")
  expect welcome == "Welcome back.\n{judge.view(color)}"
  expect (clock is not none) == judge.awaited().has(color)

  // The test only knows when a clock started to within a second.
  if clock is some(rest) {
    seconds = (stage_began + 300_000 - checkpoint().at) / 1000
    expect [-1, 0, 1].any(error => rest == "{seconds + error}s left.\n")
  }
}

// Plays a game at random, and checks all that each player is sent. Returns the finished game.
fn play_refereed(seed: Int, has_drops: Bool = false, has_undos: Bool = false) -> Referee {
  var rng = random.new(seed)
  var judge = Referee(player_count: 2 + seed % 3, turns: rng.between(1, 4), seed)
  _ = send("onlooker", "new 2\n")
  opening = "new {judge.colors.size} {judge.turns} {seed}\n"
  keys = judge.colors.map(
    color => key_in(send(color.name, if color is :red { opening } else { "join 2\n" }))
  )

  var stage_began = checkpoint().at
  for color in judge.colors { _ = receive(color.name) }
  while not judge.is_over {
    undo = if has_undos { judge.pick_undo(edit rng) } else { none }
    action = undo
      else if has_drops { judge.pick_with_drops(edit rng) } else { judge.pick(edit rng) }
    stage = judge.stage()
    told = judge.apply(action)
    reply = perform(action, keys, stage_began, witness: judge.connected().first())
    if judge.stage() != stage {
      stage_began = if action is :time_up { stage_began + 300_000 } else { checkpoint().at }
    }

    if action is :rejoin(color) | :take_over(color) {
      expect_welcome(reply, judge, color, stage_began)
    }

    // Those who have left hear nothing more. A blank line keeps them from being dropped as silent.
    for color in judge.colors {
      if action is :time_up and not judge.seated.has(color) {
        expect write_bytes(color.name, "\n", 100ms).bytes().is_empty()
      }
    }

    actor = if action is :move(color, _, _) { some(color) } else { none }
    news = told else {
      expect reply.starts_with("error: ") == (action is :move(_, _, _))
      continue
    }

    for color in judge.connected() {
      if action == :rejoin(color) { continue }
      var heard: Text = if color == actor { copy reply } else { "" }
      if judge.is_over and not heard.contains("Game over") { heard.add(watch(color.name)) }
      if heard.is_empty() { heard = receive(color.name) }
      expect heard == news
    }
  }

  expect receive("onlooker") == ""
  for color in judge.colors {
    expect send(color.name, "map\n").ends_with("in a game (try: games, join or new)\n")
    is_void = judge.is_unscored() or not judge.seated.has(color)
    expect rejoin(color.name, keys[Int(color)], "2")
      == if is_void { no_such_key } else { "Game 2 is over.\n{judge.ending()}" }
  }

  judge
}

test "in random games, each player is sent just what a referee expects" with scenarios {
  set_time_limit(120s)
  var games = List<Referee>()
  for seed in 0..30 { with_server(() => games.push(play_refereed(seed))) }

  // The rarer cases really were tried.
  expect games.any(game => Set.of(game.pushes.values()).size == 4)
  expect games.any(game => game.pushes.any((color, _) => not game.seated.has(color)))
  expect games.any(game => game.seated.any(color => not game.pushes.has(color)))
  for words in [" jams", " WINS ", " wins.", " share the win.", "nobody reached"] {
    expect games.any(game => game.ending().contains(words))
  }
}

test "the referee also predicts random games whose players go and return" with scenarios {
  set_time_limit(120s)
  var games = List<Referee>()
  for seed in 0..45 {
    with_server(() => games.push(play_refereed(seed, has_drops: true)))
  }

  expect games.any(game => game.is_unscored())
  expect games.any(game => not game.is_unscored() and game.connected().is_empty())
  expect games.any(game => not game.is_unscored() and not game.lapsed.is_empty())
  expect games.any(game => game.away.any(color => game.pushes.has(color)))
}

test "the referee also predicts random games whose players take pieces back" with scenarios {
  set_time_limit(120s)
  var games = List<Referee>()
  for seed in 0..30 {
    with_server(() => games.push(play_refereed(seed, has_drops: seed % 2 == 1, has_undos: true)))
  }

  pieces = games.flat_map(game => game.taken_back)
  expect pieces.size > 100 and pieces.has(:crossing) and pieces.any(piece => piece is :fork(_))
  expect games.any(game => not game.taken_back.is_empty() and game.ending().contains(" WINS "))
}
