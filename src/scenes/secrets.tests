// Nobody learns another player's push before the game is over, or their key at any time.
import random
import server/scenarios { close, send_sigterm, wait, write_bytes }
import ../field { Color }
import ../main { with_options, with_server }
import ./clients {
  SeatPass, no_such_key, receive, seat_pass_in, send, taken_over, too_many_games, watch,
}
import ./setups { build_to_an_oasis, build_to_four_oases, four_players }

// Returns all that Bo can see once Ann has chosen this push.
fn view_after(push: Str) -> Text {
  var seen = ""
  with_server(() => {
    build_to_an_oasis()
    expect send("ann", "push {push}\n").starts_with("red has chosen a push.")
    seen = send("bo", "map\ngames\npass\ndomino G6 WE\npush A1 E\n")
  })

  seen
}

// Returns all that the others are sent around Ann's push in a game for four.
fn others_views_after(push: Str) -> List<Text> {
  var seen = List<Text>()
  with_server(() => {
    build_to_four_oases()
    for (name, lines) in [
      ("bo", "push K5 N\n"),
      ("ann", "push {push}\n"),
      ("cy", "map\npush A1 E\npush K5 S\ndomino G6 WE\npass\njoin 1\npush H6 W\npush H6 E\n"),
      ("onlooker", "games\njoin 1\nmap\npush H6 W\n"),
      ("ann", "leave\n"),
      ("bo", "map\nleave\n"),
      ("cy", "map\n"),
      ("di", "map\ngames\n"),
    ] {
      reply = send(name, lines)
      if name != "ann" { seen.push(reply) }
    }

    expect watch("di", "push H6 S\n").contains("\nred pushes {push}.\n")
  })

  seen
}

// All that any connection has been sent, and each game and key that `new` or `join` gave.
data Wiretap { heard: Text = "", passes: List<SeatPass> = [] }

fn Wiretap.send(edit self, connection: Str, line: Str) {
  reply = write_bytes(connection, "{line}\n", 200ms)
  text = reply.bytes().utf8_lossy()
  @heard.add(text)
  if (line.starts_with("new ") or line.starts_with("join ")) and text.contains("You are ") {
    @passes.push(seat_pass_in(text))
  }

  if reply.is_closed() { close(connection) }
}

fn Wiretap.drop(edit self, connection: Str) {
  @send(connection, "")
  close(connection)
}

fn Wiretap.rejoin(edit self, connection: Str, index: Int) {
  SeatPass { game, key } = @passes[index]
  @send(connection, "rejoin {game} {key}")
}

// Each key's own reply accounts for one.
fn Wiretap.expect_no_leak(self) {
  for pass in @passes { expect @heard.lower_ascii().count(pass.key) == 1 }
}

// Six clients type at random, and use each other's keys. Returns all that they were sent.
fn tap_a_crowd(seed: Int) -> Text {
  var rng = random.new(seed), tap = Wiretap {}
  names = List.filled_by(6, i => "client-{i}")
  moves = ["pass", "push H6 E", "domino I6 WE", "fork I6 WES", "crossing I6", "undo", "map"]
  tap.send(names[0], "new 4 1 3")
  for _ in 0..150 {
    name = names[rng.below(6)]
    recent = tap.passes.size - 1 - rng.below(min(tap.passes.size, 4))
    match rng.below(14) {
      0 => tap.send(name, "new {[2, 3, 4, 4, 4][rng.below(5)]} 1 3")
      1..=4 => tap.send(name, "join {tap.passes[recent].game}")
      5 | 6 => tap.rejoin(name, recent)
      7 => tap.drop(name)
      8 => tap.send(name, ["leave", "quit", "games", "help", "rejoin 1 x"][rng.below(5)])
      9 if rng.chance(0.2) => wait(61s)
      else => {
        move = moves[rng.below(moves.size)]
        for everyone in names { tap.send(everyone, move) }
      }
    }
  }

  for name in names { tap.send(name, "") }
  send_sigterm()
  for name in names { tap.heard.add(receive(name)) }
  tap.expect_no_leak()
  tap.heard
}

test "a player sees the same whatever another has pushed" with scenarios {
  expect view_after("H6 W") == view_after("K5 N")
}

test "nobody can tell any push from another, in a game for four" with scenarios {
  usual = others_views_after("H6 N")
  for domino in ["H6 NESW", "I6 WE", "J6 WN", "J5 SE", "K5 WN", "F3 EN", "E4 SW", "J9 WS"] {
    for end in domino[3..].chars { expect others_views_after("{domino[..2]} {end}") == usual }
  }
}

test "in a game for four, nobody is sent a key but the one that their seat came with"
    with scenarios {
  with_server(() => {
    var tap = Wiretap {}
    for seat, name in four_players {
      tap.send(name, if seat == 0 { "new 4 1 3" } else { "join 1" })
      tap.send("onlooker", "games")
    }

    for seat, name in four_players {
      tap.drop(name)
      tap.send("onlooker", "games")
      for connection in [copy name, "{name}-2"] {
        tap.rejoin(connection, seat)
        tap.send("onlooker", "games")
      }
    }

    for line in ["pass", "push H6 E"] {
      for name in four_players {
        tap.send("{name}-2", line)
        tap.send("onlooker", "games")
      }
    }

    for seat, name in four_players {
      tap.rejoin(name, seat)
      tap.send("{name}-2", "")
      tap.send("onlooker", "games")
    }

    expect tap.passes.size == 4 and tap.heard.count("Game over: ") == 8
    tap.expect_no_leak()
  })
}

test "whatever a crowd types, no line has a key in it but the one that gives it" with scenarios {
  set_time_limit(120s)
  var heard = ""
  for seed in 0..30 {
    with_options("--move-time 1m --max-games 3", () => heard.add(tap_a_crowd(seed)))
  }

  // Each kind of line really was sent, about each color.
  for color in Color.all {
    for verb in "joins,leaves,is cut off,is back,stands,takes,passes,has,pushes,makes".split(',') {
      expect heard.contains("\n{color.name} {verb}")
    }

    expect heard.contains("Time is up for {color.name}")
      and heard.contains("You are {color.name}. ")
  }

  for line in [taken_over, too_many_games, no_such_key, " is over.\n", "Away: ", "shutting down"] {
    expect heard.contains(line)
  }
}
