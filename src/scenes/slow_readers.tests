// Clients who read late, slowly or never: what they still hear, when their lines run, and when
// they're disconnected.
import net
import random
import tasks
import server/scenarios { close, wait }
import ../main { with_options, with_server }
import ../picture
import ./clients {
  await_time_up, catch_up, connect_and_send, key_in, lines_without_key, read_all, receive, rejoin,
  send,
}
import ./setups { begin_game, come_and_go, return_and_drop }

type Sequel = still_waiting | one_joins | game_begins | game_ends | host_leaves

// A host types now and then, but reads nothing until the end. Returns the lines that they get.
fn read_late(seed: Int, sequel: Sequel, has_strangers: Bool) -> List<Text> {
  var rng = random.new(seed), heard = ""
  with_server(() => {
    host = connect_and_send("new 3 1 3\n")
    for round in 0..4 {
      hundreds = rng.below(9)  // Five fill the socket.
      if has_strangers { come_and_go(hundreds, "stranger-{round}") }
      host.add(["", "rules\n", "dance\nhelp\n", "new 2\nru"][rng.below(4)])
      wait([0s, 59s, 61s, 40m][rng.below(4)])
      host.add("\n")
    }

    wait(2m)
    match sequel {
      :still_waiting => {}
      :one_joins => _ = send("bo", "join 1\n")
      :game_begins | :game_ends => for name in ["bo", "cy"] { _ = send(name, "join 1\n") }
      :host_leaves => host.add("leave\n")
    }

    wait(if sequel is :game_ends { 40m } else { 4m })
    heard = read_all(host) else panic("the host was disconnected")
  })

  lines_without_key(heard)
}

fn is_count(line: Str) -> Bool { line.starts_with("Waiting for ") }

fn without_news(lines: [Text]) -> List<Text> {
  lines.filter(
    line => not (is_count(line) or line.starts_with("blue joins") or line == "blue leaves.")
  )
}

// Blue reads nothing while Red lapses, comes back and pushes. Returns the lines that Blue then
// gets.
fn read_after_returns(times: Int) -> List<Text> {
  var heard = ""
  with_server(() => {
    game = begin_game()
    for (pause, line) in [(0s, "domino I6 WE\n"), (610s, "push I6 E\n"), (70s, "")] {
      close("ann")
      return_and_drop(game.red_key, times)
      wait(pause)
      _ = send("ann", "rejoin 1 {game.red_key}\n{line}")
    }

    heard = catch_up("bo")
  })

  heard.lines().map(line => copy line)
}

// Each piece of news that's taken out has a status after it, which goes too.
fn without_returns(lines: [Text]) -> List<Text> {
  var kept = List<Text>(), at = 0
  while at < lines.size {
    if lines[at].starts_with("red is ") {
      at += 2
    } else {
      kept.push(lines[at])
      at += 1
    }
  }

  kept
}

// Blue reads this many bytes in each quarter of a second, in which Red returns this many times.
data Pace { byte_count: Int, return_count: Int }

data SlowGame { blue: net.Conn, red_key: Text, pace: Pace, heard: List<u8> = [] }

// It's Blue's turn, and Red is away.
fn begin_slow_game(pace: Pace) -> SlowGame {
  red_key = key_in(send("ann", "new 2 1 3\n"))
  blue = connect_and_send("join 1\n")
  _ = send("ann", "pass\n")
  close("ann")
  SlowGame { blue, red_key, pace }
}

fn SlowGame.go_on(edit self, time: Duration) {
  start = Clock.monotonic()
  for quarter in 1..=time.ms() / 250 {
    return_and_drop(@red_key, @pace.return_count)
    if @pace.byte_count > 0 { _ = Net.read_some(@blue, edit @heard, @pace.byte_count) }
    _ = tasks.sleep(start + 250ms * quarter - Clock.monotonic())
  }
}

// Returns what Red sees on returning, without the time that's left.
fn SlowGame.red_view(self) -> Text {
  view = rejoin("ann", @red_key)
  close("ann")
  copy view.cut_text("You have ").0
}

// Returns all that Blue has been sent, apart from its key and the news of Red's returns.
fn SlowGame.read_the_rest(self) -> List<Text> {
  heard = @heard.utf8_lossy() + (read_all(@blue) else panic("blue was disconnected"))
  without_returns(lines_without_key(heard))
}

// Blue sends its turn and its push in bursts, among other lines. Returns what Red sees 5 seconds
// after each burst, and then all that Blue was sent.
fn play_slowly(seed: Int, pace: Pace, backlog: Int) -> List<Text> {
  var rng = random.new(seed), seen = List<Text>()
  with_server(() => {
    var game = begin_slow_game(pace)
    return_and_drop(game.red_key, backlog)
    for burst in ["domino I6 WE\nundo\nfork I6 WNS", "crossing A1\npass", "push H6 E"] {
      game.go_on(250ms * rng.below(8))
      filler = [
        "",
        "\n".repeat(300),
        "dance\n".repeat(100),
        "rules\n".repeat(8),
        "x".repeat(30_000) + "\n",
      ]
      game.blue.add("{filler[rng.below(5)]}{burst}\n")
      game.go_on(4750ms)
      seen.push(game.red_view())
    }

    seen.append(game.read_the_rest())
  })

  seen
}

test "a host who stops reading keeps their game, and then learns the true count" with scenarios {
  set_time_limit(120s)
  with_server(() => {
    _ = send("ann", "new 3\n")
    come_and_go(500)
    expect send("bo", "games\n").contains("\ngame 1: 1 of 3 players")

    unread = catch_up("ann")
    expect not unread.contains("error") and unread.ends_with("\nWaiting for 2 more players.\n")
  })
}

test "a host who is behind in reading gets the whole opening, and can play" with scenarios {
  with_server(() => {
    _ = send("ann", "new 3\n")
    come_and_go(20)
    _ = send("bo", "join 1\n")
    joined = send("cy", "join 1\n")
    seating = "You are green.\nIf you're cut off, come back with: rejoin 1 {key_in(joined)}\n"
    opening = joined.cut_text(seating).1 else panic("no seat")
    expect opening.contains("\n{picture.legend}\nYou have 300s for each turn, and to push.\n")
    expect opening.ends_with("\nTurn 1 of 6: red may stand 3 pieces.\n")

    unread = catch_up("ann")
    expect not unread.contains("error") and unread.ends_with("1 more player.\n{opening}")
    expect send("ann", "domino I6 WE\n").starts_with("red stands a domino at I6 EW.\n")
  })
}

test "however late a host reads, strangers change nothing but the news of themselves"
    with scenarios {
  set_time_limit(120s)
  sequel = each(Sequel.all)
  seed = 3 * Int(sequel) + each(0..3)
  quiet = read_late(seed, sequel, has_strangers: false)
  busy = read_late(seed, sequel, has_strangers: true)
  expect without_news(busy) == without_news(quiet)
  expect busy.last_where(line => is_count(line)) == quiet.last_where(line => is_count(line))
}

test "strangers who come and go at the same time leave each waiting player with the true count"
    with scenarios {
  with_server(() => {
    _ = send("ann", "new 4\n")
    _ = tasks.map_index(2, i => come_and_go(10, "stranger-{i}"))
    _ = send("bo", "join 1\n")
    come_and_go(10)
    for name in ["ann", "bo"] {
      expect catch_up(name).ends_with("\nWaiting for 2 more players.\n")
    }
  })
}

test "a player who stops reading outlasts 10,000 returns, and then learns the true status"
    with scenarios {
  set_time_limit(120s)
  with_server(() => {
    game = begin_game()
    close("ann")
    return_and_drop(game.red_key, 9999)
    _ = rejoin("ann", game.red_key)
    _ = send("ann", "domino I6 WE\n")
    wait(3m)

    unread = catch_up("bo")
    expect not unread.contains("error") and 0 < unread.count("red is back.") < 10_000
    expect unread.ends_with(
      "\nred stands a domino at I6 EW.\nTurn 1 of 1: red may stand 2 pieces.\n"
    )
  })
}

test "however often another player returns, a late reader misses no other news" with scenarios {
  set_time_limit(120s)
  quiet = read_after_returns(0)
  busy = read_after_returns(1500)
  expect without_returns(busy) == without_returns(quiet)
  expect busy.has("red has chosen a push.") and busy.count(line => line == "red is back.") < 4500
  expect busy.last() == "Time to push, in secret. Waiting for blue."
}

test "an opponent who keeps returning can't hold back a slow reader's moves" with scenarios {
  set_time_limit(120s)
  with_server(() => {
    var game = begin_slow_game(Pace { byte_count: each(125, 0), return_count: 50 })
    game.go_on(30s)
    game.blue.add("domino I6 WE\nundo\ndomino I6 WE\ndomino J6 WN\ndomino J5 SE\n")
    game.go_on(4750ms)
    view = game.red_view()
    expect view.contains("-B1---B2 ") and view.contains(" B3--")
    expect view.ends_with("Time to push, in secret. Waiting for red, blue.\n")

    game.blue.add("push H6 E\n")
    game.go_on(4750ms)
    expect game.red_view().ends_with("Time to push, in secret. Waiting for red.\n")

    heard = game.read_the_rest()
    expect not heard.any(line => line.starts_with("error"))
    expect heard.filter(line => line.starts_with("blue "))[1..] == [
      "blue stands a domino at I6 EW.",
      "blue takes back the domino at I6.",
      "blue stands a domino at I6 EW.",
      "blue stands a domino at J6 NW.",
      "blue stands a domino at J5 ES.",
      "blue has chosen a push.",
    ]
  })
}

test "at any pace of reading, returns change neither when lines run nor their replies"
    with scenarios {
  set_time_limit(120s)
  byte_count = each(0, 125, 3000, 12_000)
  (backlog, return_count) = each((1500, 0), (700, 10), (1500, 30))
  seed = byte_count + return_count
  expect play_slowly(seed, Pace { byte_count, return_count }, backlog)
    == play_slowly(seed, Pace { byte_count: 1 << 16, return_count: 0 }, backlog: 0)
}

test "however slowly a player reads, a line that's typed in a collapse runs just after it"
    with scenarios {
  set_time_limit(120s)
  with_options("--tick 2s", () => {
    var game = begin_slow_game(Pace { byte_count: each(0, 125, 1500, 3000), return_count: 0 })
    return_and_drop(game.red_key, 1500)
    game.blue.add("domino I6 WE\ndomino J6 WN\npass\npush H6 E\n")
    game.go_on(5s)

    // The last domino falls at tick 10, which is 20 seconds after this push.
    _ = send("ann", "rejoin 1 {game.red_key}\npush H6 E\n")
    delay = each(0s, 15s)
    game.go_on(delay)
    game.blue.add("new 2 1 3\n")
    game.go_on(19500ms - delay)
    expect send("cy", "games\n").contains("No game needs players.")
    game.go_on(5s)
    expect send("cy", "games\n").starts_with("game 2: ")

    heard = game.read_the_rest().join("\n")
    expect heard.contains("\nGame over: nobody reached an oasis.\nYou are red.\n")
  })
}

test "a slow reader's quit runs in time, nothing runs after it, and they get every reply"
    with scenarios {
  with_server(() => {
    var game = begin_slow_game(Pace { byte_count: each(0, 125), return_count: 0 })
    return_and_drop(game.red_key, 1500)
    _ = rejoin("ann", game.red_key)
    game.go_on(each(0s, 100s))
    game.blue.add("domino I6 WE\nquit\nnew 2\n")
    game.go_on(4750ms)
    expect receive("ann").contains("\nblue leaves.\n")

    game.go_on(30s)
    while game.blue.next() is some(bytes) { game.heard.append(bytes) }
    expect game.heard.ends_with("\nTurn 1 of 1: blue may stand 2 pieces.\nGoodbye.\n")
    expect send("cy", "new 2\n").contains("red joins game 2: ")
  })
}

test "a host whose socket is full of news still loses their seat if they go" with scenarios {
  with_server(() => {
    host = connect_and_send("new 3\n")
    come_and_go(12)
    match each("close", "quit", "leave") {
      "close" => Net.close(host)
      command => host.add("{command}\n")
    }

    wait(61s)
    expect send("bo", "games\n").contains("No game needs players.")
  })
}

test "a client whose own replies fill its socket gets them all, if it keeps reading"
    with scenarios {
  with_server(() => {
    client = connect_and_send("{"rules\n".repeat(200)}quit\n")
    var heard = List<u8>()
    while Net.read(client, edit heard, 20_000) is :ok(_) { wait(20s) }
    expect heard.utf8_lossy().count("An exact tie is shared.") == 200
    expect heard.ends_with("\nGoodbye.\n")
  })
}

test "a client that piles up replies is disconnected, whatever strangers have done" with scenarios {
  with_server(() => {
    _ = send("ann", "new 4\n")
    client = connect_and_send(each("", "join 1\n"))
    come_and_go(each(0, 1, 12))
    client.add("rules\n".repeat(200))
    for _ in 0..each(0, 3) {
      come_and_go(1)
      wait(20s)
    }

    wait(65s)
    expect read_all(client) is none
    expect send("ann", "games\n").contains("game 1: 1 of 4 players")
  })
}

test "the replies to a slow reader's lines count toward its 64 KB" with scenarios {
  with_server(() => {
    var game = begin_slow_game(Pace { byte_count: each(0, 125), return_count: 0 })
    return_and_drop(game.red_key, 1500)
    rules_count = each(38, 50)  // Each reply has about 1,600 bytes.
    game.blue.add("{"rules\n".repeat(rules_count)}pass\n")
    game.go_on(4750ms)
    expect game.red_view().ends_with(
      if rules_count == 38 {
        "\nYou are red. Time to push, in secret. Waiting for red, blue.\n"
      } else {
        "\nAway: blue.\nYou are red. Turn 1 of 1: blue may stand 3 pieces.\n"
      }
    )
  })
}

test "a player who falls too far behind in the game itself is away, and can return" with scenarios {
  set_time_limit(120s)
  with_server(() => {
    game = begin_game(turns: 50)
    close("ann")
    return_and_drop(game.red_key, 1500)  // An empty socket would take most of this game's 110 KB.
    var heard = rejoin("ann", game.red_key)
    while not heard.contains("blue is cut off.\n") {
      expect heard.ends_with("red may stand 3 pieces.\n") or heard.starts_with("Welcome back.")
      heard = send("ann", "pass\n") + await_time_up("ann")
    }

    expect rejoin("bo-2", game.blue_key).starts_with("Welcome back.\n")
    expect receive("ann").starts_with("blue is back.\n")
  })
}

test "outside a game, a socket that's full of news still gets 30 minutes of silence"
    with scenarios {
  with_server(() => {
    host = connect_and_send("new 3\n")
    come_and_go(12)
    host.add("leave\n")
    minutes = each(29, 32)
    wait(1m * minutes)
    expect (read_all(host) is none) == (minutes > 30)
  })
}

test "the time in a seat doesn't count toward those 30 minutes, even with a full socket"
    with scenarios {
  with_server(() => {
    host = connect_and_send("new 3\n")
    key = key_in(read_all(host) else panic("the host was disconnected"))
    come_and_go(12)
    wait(40m)
    _ = rejoin("ann", key)
    minutes = each(29, 32)
    wait(1m * minutes)
    expect (read_all(host) is none) == (minutes > 30)
  })
}

test "after a quit, a socket that's full of news only gets a minute" with scenarios {
  with_server(() => {
    host = connect_and_send("new 3\n")
    come_and_go(20)
    host.add("{"rules\n".repeat(35)}quit\n")
    wait(5s)

    // Reading this much lets the server start on the batch that has the farewell, but not finish.
    var heard = List<u8>()
    read_size = each(0, 30_000)
    while heard.size < read_size { _ = Net.read(host, edit heard, read_size - heard.size) }

    pause = each(50s, 65s)
    wait(pause)
    while Net.read(host, edit heard, 1 << 16) is :ok(_) {}
    expect heard.ends_with("\nGoodbye.\n") == (pause < 1m)
  })
}
