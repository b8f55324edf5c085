// These tests run the real main on a simulated network and clock, so a wait takes no time and a
// race can be repeated.
import net
import random
import tasks
import server/scenarios { checkpoint, close, send_sigterm, wait, write_bytes }
import ./field { Color }
import ./referee { Action, Referee }
import ./scenes/clients {
  catch_up, connect_and_send, key_in, no_such_key, read_all, receive, rejoin, send, taken_over,
  watch,
}
import ./scenes/setups { begin_game, build_to_an_oasis, come_and_go, four_players }

pub fn with_server(scenario: fn()) { with_options("", scenario) }

pub fn with_options(options: Str, scenario: fn()) {
  arguments = "--listen 127.0.0.1:8090 {options}"
  scenarios.run(main, settings: arguments.words().list(), scenario)
}

test "a client is greeted, may mistype, and can quit" with scenarios {
  with_server(() => {
    expect receive("ann").starts_with("Welcome to Dominoes Across the Dunes.")
    expect send("ann", "dance\n").starts_with("error: unknown command")
    expect send("ann", "{"x".repeat(5000)}\n") == "error: that line is too long\n"

    reply = write_bytes("ann", "quit\r\n", 1s)
    expect reply.bytes() == "Goodbye.\n"
    expect reply.is_closed()
  })
}

test "a shutdown doesn't wait for an idle client" with scenarios {
  with_server(() => {
    _ = receive("ann")
    since = checkpoint()
    send_sigterm()
    expect since.exit_codes() == [0]
    elapsed_ms = checkpoint().at - since.at
    expect elapsed_ms < 3000
    expect receive("ann") == "The server is shutting down. Goodbye.\n"
  })
}

test "at any pace and any point in a collapse, a shutdown shows all the rest at once"
    with scenarios {
  var whole = ""
  with_server(() => {
    build_to_an_oasis()
    _ = send("ann", "push H6 E\n")
    _ = receive("bo")
    whole = watch("bo", "push H6 E\n")
  })

  expect whole.ends_with("Game over: blue wins.\n")
  tick = each(250ms, 2s, 5s, 1m)
  with_options("--tick {tick}", () => {
    build_to_an_oasis()
    _ = send("ann", "push H6 E\n")
    _ = receive("bo")
    start = send("bo", "push H6 E\n")
    wait(tick * each(0, 4, 5, 19))

    since = checkpoint()
    send_sigterm()
    elapsed_ms = checkpoint().at - since.at
    expect start + receive("bo") == "{whole}The server is shutting down. Goodbye.\n"
    expect receive("ann") == "{whole}The server is shutting down. Goodbye.\n"
    expect since.exit_codes() == [0] and elapsed_ms < 1000
  })
}

// Sends SIGTERM, and acts while the server is stopping.
fn during_shutdown(act: fn()) {
  _ = tasks.all(
    () => {
      wait(200ms)
      act()
    },
    () => send_sigterm(),
  )
}

test "a player whom a shutdown cuts off doesn't forfeit their push" with scenarios {
  with_server(() => {
    build_to_an_oasis()
    _ = send("ann", "push H6 E\nma")
    during_shutdown(() => _ = send("bo", "map\n"))
    expect receive("ann") == "The server is shutting down. Goodbye.\n"
  })
}

test "at no stage does a shutdown make anyone leave, or run out of time" with scenarios {
  with_server(() => {
    match each("gathering", "building", "pushing") {
      "gathering" => {
        _ = send("ann", "new 3\n")
        _ = send("bo", "join 1\n")
      }
      "building" => begin_game()
      else => {
        build_to_an_oasis()
        _ = send("ann", "push H6 E\n")
      }
    }

    // Ann's unfinished line keeps her there to the end. Bo is cut off once he has had a reply.
    _ = send("ann", "ma")
    wait(each(0s, 298s))
    during_shutdown(() => _ = send("bo", each("", "map\n", "ma")))
    expect receive("ann") == "The server is shutting down. Goodbye.\n"
  })
}

test "a line can have 256 bytes, and a blank one is ignored" with scenarios {
  with_server(() => {
    _ = receive("ann")
    expect send("ann", "\n \r\n") == ""
    expect send("ann", "{"games".pad_end(256)}{each("\n", "\r\n")}").starts_with("No game needs")
    expect send("ann", "{"games".pad_end(257)}\n") == "error: that line is too long\n"
  })
}

test "a player who is partway through too long a line is told that the game has begun"
    with scenarios {
  with_server(() => {
    _ = send("ann", "new 2\n{"x".repeat(300)}")
    _ = send("bo", "join 1\n")
    expect receive("ann").ends_with("Turn 1 of 6: red may stand 3 pieces.\n")
  })
}

test "an unfinished line of any size holds up no news, and gets one reply when it ends"
    with scenarios {
  size = each(5, 255, 256, 257, 258, 513, 5000, 100_000)
  with_server(() => {
    build_to_an_oasis()
    _ = send("ann", "push H6 E\n")
    _ = receive("bo")

    // It ends in a command, which mustn't be run if the line is too long.
    line = "games".pad_start(size)
    cut = each(1, size / 2, size - 5)
    expect send("ann", line[..cut]) == "" and send("ann", line[cut..]) == ""
    expect watch("bo", "push H6 E\n") == watch("ann")

    no_games = "No game needs players. Start one with: new 2\n"
    reply: Str = if size <= 256 { no_games } else { "error: that line is too long\n" }
    expect send("ann", "{each("\n", "\r\n")}games\n") == reply + no_games
  })
}

test "a host whose socket is full of news can't hold up a shutdown" with scenarios {
  with_server(() => {
    _ = send("ann", "new 3\n")
    come_and_go(12)
    wait(each(0s, 90s))
    since = checkpoint()
    send_sigterm()
    elapsed_ms = checkpoint().at - since.at
    expect since.exit_codes() == [0] and elapsed_ms <= 4000
  })
}

test "the options set the time for a move, and the pace of a collapse" with scenarios {
  with_options("--move-time 20s --tick 2s", () => {
    build_to_an_oasis()
    since = checkpoint()
    _ = send("ann", "push I6 E\n")
    expect watch("ann").starts_with("Time is up for blue.\n")
    elapsed_ms = checkpoint().at - since.at
    expect 19_000 + 15 * 2000 <= elapsed_ms < 22_000 + 15 * 2000
  })
}

test "the rules and the commands are explained in 80 columns" with scenarios {
  with_server(() => {
    text = send("ann", "rules\nhelp\n")
    expect text.contains("An exact tie is shared.") and text.contains("push CELL SIDE")
    expect text.contains("If you're cut off") and text.contains("rejoin GAME KEY")
    expect text.contains("You may take back three pieces") and text.count("\n  undo ") == 2
    expect text.lines().all(line => line.size <= 80)
  })
}

// Takes the action through the server, where each player's connection is named for their color.
// Returns the reply to a move or a `rejoin`. `stage_began` is when the current clock started.
fn perform(action: Action, keys: [Text], stage_began: Int, witness: Color?) -> Text {
  match action {
    :move(color, line, _) => return send(color.name, "{line}\n")
    :leave(color) => expect send(color.name, "leave\n") == "You left the game.\n"
    :quit(color) => {
      expect send(color.name, "quit\n") == "Goodbye.\n"
      close(color.name)
      _ = receive(color.name)
    }
    :drop(color) => close(color.name)
    :rejoin(color) => return rejoin(color.name, keys[Int(color)], "2")
    :take_over(color) => {
      _ = rejoin("spare", keys[Int(color)], "2")
      expect receive(color.name) == taken_over
      reply = rejoin(color.name, keys[Int(color)], "2")
      close("spare")
      return reply
    }
    :dawdle => if checkpoint().at - stage_began < 150_000 { wait(60s) }
    :time_up => {
      wait(Duration.from_ms(stage_began + 297_000 - checkpoint().at))
      expect receive(witness?.name else "onlooker") == ""
      wait(3s)
    }
  }

  ""
}

// Plays a game at random, and checks all that each player is sent. Returns the finished game.
fn play_refereed(seed: Int, has_drops: Bool = false, has_undos: Bool = false) -> Referee {
  var rng = random.new(seed)
  var judge = Referee(player_count: 2 + seed % 3, turns: rng.between(1, 4), seed)
  _ = send("onlooker", "new 2\n")
  opening = "new {judge.colors.size} {judge.turns} {seed}\n"
  keys = judge.colors.map(
    color => key_in(send(color.name, if color is :red { opening } else { "join 2\n" }))
  )

  var stage_began = checkpoint().at
  for color in judge.colors { _ = receive(color.name) }
  while not judge.is_over {
    undo = if has_undos { judge.pick_undo(edit rng) } else { none }
    action = undo
      else if has_drops { judge.pick_with_drops(edit rng) } else { judge.pick(edit rng) }
    stage = judge.stage()
    told = judge.apply(action)
    reply = perform(action, keys, stage_began, witness: judge.connected().first())
    if judge.stage() != stage {
      stage_began = if action is :time_up { stage_began + 300_000 } else { checkpoint().at }
    }

    if action is :rejoin(color) | :take_over(color) {
      expect_welcome(reply, judge, color, stage_began)
    }

    // Those who have left hear nothing more. A blank line keeps them from being dropped as silent.
    for color in judge.colors {
      if action is :time_up and not judge.seated.has(color) {
        expect write_bytes(color.name, "\n", 100ms).bytes().is_empty()
      }
    }

    actor = if action is :move(color, _, _) { some(color) } else { none }
    news = told else {
      expect reply.starts_with("error: ") == (action is :move(_, _, _))
      continue
    }

    for color in judge.connected() {
      if action == :rejoin(color) { continue }
      var heard: Text = if color == actor { copy reply } else { "" }
      if judge.is_over and not heard.contains("Game over") { heard.add(watch(color.name)) }
      if heard.is_empty() { heard = receive(color.name) }
      expect heard == news
    }
  }

  expect receive("onlooker") == ""
  for color in judge.colors {
    expect send(color.name, "map\n").ends_with("in a game (try: games, join or new)\n")
    is_void = judge.is_unscored() or not judge.seated.has(color)
    expect rejoin(color.name, keys[Int(color)], "2")
      == if is_void { no_such_key } else { "Game 2 is over.\n{judge.ending()}" }
  }

  judge
}

fn expect_welcome(reply: Str, judge: Referee, color: Color, stage_began: Int) {
  (welcome, clock) = reply.cut_text("You have ")
  expect welcome == "Welcome back.\n{judge.view(color)}"
  expect (clock is not none) == judge.awaited().has(color)

  // The test only knows when a clock started to within a second.
  if clock is some(rest) {
    seconds = (stage_began + 300_000 - checkpoint().at) / 1000
    expect [-1, 0, 1].any(error => rest == "{seconds + error}s left.\n")
  }
}

test "in random games, each player is sent just what a referee expects" with scenarios {
  set_time_limit(120s)
  var games = List<Referee>()
  for seed in 0..30 { with_server(() => games.push(play_refereed(seed))) }

  // The rarer cases really were tried.
  expect games.any(game => Set.of(game.pushes.values()).size == 4)
  expect games.any(game => game.pushes.any((color, _) => not game.seated.has(color)))
  expect games.any(game => game.seated.any(color => not game.pushes.has(color)))
  for words in [" jams", " WINS ", " wins.", " share the win.", "nobody reached"] {
    expect games.any(game => game.ending().contains(words))
  }
}

test "the referee also predicts random games whose players go and return" with scenarios {
  set_time_limit(120s)
  var games = List<Referee>()
  for seed in 0..45 {
    with_server(() => games.push(play_refereed(seed, has_drops: true)))
  }

  expect games.any(game => game.is_unscored())
  expect games.any(game => not game.is_unscored() and game.connected().is_empty())
  expect games.any(game => not game.is_unscored() and not game.lapsed.is_empty())
  expect games.any(game => game.away.any(color => game.pushes.has(color)))
}

test "the referee also predicts random games whose players take pieces back" with scenarios {
  set_time_limit(120s)
  var games = List<Referee>()
  for seed in 0..30 {
    with_server(() => games.push(play_refereed(seed, has_drops: seed % 2 == 1, has_undos: true)))
  }

  pieces = games.flat_map(game => game.taken_back)
  expect pieces.size > 100 and pieces.has(:crossing) and pieces.any(piece => piece is :fork(_))
  expect games.any(game => not game.taken_back.is_empty() and game.ending().contains(" WINS "))
}

test "the server doesn't start without room for a game" with scenarios {
  scenarios.run(main, autostart: false, () => {
    result = scenarios.run_command("--listen 127.0.0.1:8090 --max-games {each(0, -1)}")
    expect result.exit_code == 2 and result.stderr.contains("has to be at least 1")
  })
}

// Red is the socket that this returns, and has read all that has come.
fn host_a_game(others: [Text]) -> net.Conn {
  red = connect_and_send("new {others.size + 1} 1 3\n")
  keys = others.map(name => key_in(send(name, "join 1\n")))

  // In a game for two, that's how Red hears of someone coming and going.
  if others is [blue] {
    close(blue)
    _ = rejoin(blue, keys[0])
  }

  for name in others { _ = receive(name) }
  _ = read_all(red)
  red
}

fn send_and_close(socket: net.Conn, text: Str) {
  socket.add(text)
  Net.close(socket)
  wait(1s)
}

test "the pieces and the quit that a player sends as they close all run, and no more"
    with scenarios {
  others = four_players[1..each(2, 3, 4)]
  with_server(() => {
    send_and_close(host_a_game(others), "domino I6 WE\ndomino J6 WN\ndomino J5 SE\nquit\nnew 2\n")
    for name in others {
      news = receive(name)
      expect news.count("red stands a domino") == 3 and not news.contains("cut off")
      expect news.ends_with("\nred leaves.\nTurn 1 of 1: blue may stand 3 pieces.\n")
    }

    expect send("ed", "new 2\n").contains("red joins game 2: ")
  })
}

test "a push that's sent as a player closes counts, and an unfinished line doesn't" with scenarios {
  with_server(() => {
    red = host_a_game(["bo", "cy"])
    red.add("pass\n")
    _ = read_all(red)
    for name in ["bo", "cy"] { _ = send(name, "pass\n") }
    _ = receive("bo")
    _ = read_all(red)

    send_and_close(red, "map\nmap\nmap\npush H6 E\nleave")
    status = "Time to push, in secret. Waiting for blue, green.\n"
    for name in ["bo", "cy"] {
      expect receive(name) == "red has chosen a push.\n{status}red is cut off.\n{status}"
    }
  })
}

// Red's lines in game 1, while game 2 waits for players. The last is sent with no newline.
fn draw_lines(edit rng: random.Rng) -> List<Text> {
  moves = ["domino I6 WE", "undo", "domino I6 WE", "domino J6 WN", "pass", "push H6 E", "leave"]
  var lines = List<Text>()
  for move in moves[..] + ["join 2", "leave", "new 2", "quit"] {
    match rng.below(12) {
      0 => lines.append(List.filled(rng.below(60), "rules"))
      1 => lines.push("x".repeat(rng.below(5000)))
      2 => lines.append(["", "dance", "map"])
      3 if rng.chance(0.3) => lines.push("quit")
      else => {}
    }

    lines.push(move)
  }

  copy lines[..rng.between(2, lines.size)]
}

// Returns all that the others hear of Red's lines, and the number of the next game. Red either
// reads each reply before the next line, or sends them all and closes.
fn heard_of_last_lines(seed: Int, is_hasty: Bool) -> List<Text> {
  var rng = random.new(seed), heard = List<Text>()
  lines = draw_lines(edit rng)
  with_server(() => {
    // Only in a game for three has Red heard of someone coming and going.
    red = connect_and_send("new {2 + seed % 2} 1 3\n")
    _ = send("onlooker", "new 3 1 3\n")
    _ = send("bo", "join 1\n")
    _ = send("cy", "join 1\nleave\n")
    _ = receive("bo")

    // Red's push may be the last, and then the lines after it wait for the collapse.
    if rng.chance(0.5) {
      red.add("pass\n")
      _ = read_all(red)
      _ = send("bo", "pass\npush H6 E\n")
    }

    // A close with news unread is a reset, and this network then discards Red's lines before the
    // server can see them. Linux keeps them, so test/run.stet tries that.
    _ = read_all(red)
    if is_hasty {
      send_and_close(red, lines.join("\n"))
    } else {
      for line in lines[..lines.size - 1] {
        _ = Net.write(red, "{line}\n")
        _ = read_all(red)
      }

      Net.close(red)
    }

    wait(5s)
    next_game = send("ed", "new 2 1 3\n").cut_text("red joins").1 else panic("no game")
    heard = [catch_up("bo"), catch_up("onlooker"), copy next_game]
  })

  heard
}

test "whatever a player sends as they close, it's as if they had read each reply" with scenarios {
  set_time_limit(120s)
  seed = each(0..30)
  expect heard_of_last_lines(seed, is_hasty: true) == heard_of_last_lines(seed, is_hasty: false)
}
