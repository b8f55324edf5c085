// Taking a piece back.
import tasks
import server/scenarios { checkpoint, close, wait }
import ../main { with_options, with_server }
import ./clients { await_time_up, not_seated, receive, rejoin, send, ticks_in, watch }
import ./setups { Begun, begin_game }

const not_building = "error: this isn't the time to build\n"
const not_your_turn = "error: it isn't your turn\n"
const nothing_to_undo = "error: you have no piece to take back\n"
const no_undos_left = "error: you've already taken back three pieces this turn\n"

test "a piece that's taken back comes off the field, and both players hear of it" with scenarios {
  with_server(() => {
    begin_game()
    just_the_hub = send("ann", "map\n")
    expect send("ann", "domino I6 WN\n") == receive("bo")

    news = "red takes back the domino at I6.\nTurn 1 of 1: red may stand 3 pieces.\n"
    expect send("ann", "undo\n") == news and receive("bo") == news
    expect send("ann", "map\n") == just_the_hub
    expect send("ann", "domino I5 SE\n")
      == "error: one of its ends has to meet an end of a neighbor\n"
    expect send("ann", "domino I6 WS\n").starts_with("red stands a domino at I6 SW.\n")
  })
}

test "pieces are taken back latest first, and one that was refused doesn't count" with scenarios {
  with_server(() => {
    begin_game()
    _ = send("ann", "domino I6 WE\nfork J6 WNS\n")
    expect send("ann", "UNDO\n")
      == "red takes back the fork at J6.\nTurn 1 of 1: red may stand 2 pieces.\n"
    expect send("ann", "domino A1 SE\n").starts_with("error: one of its ends has to meet")
    expect send("ann", "undo\n")
      == "red takes back the domino at I6.\nTurn 1 of 1: red may stand 3 pieces.\n"

    _ = receive("bo")
    expect send("ann", "undo\n") == nothing_to_undo and receive("bo") == ""
  })
}

test "taking back a fork or a crossing leaves another player's domino as it was" with scenarios {
  (line, piece) = each(("fork I6 WES", "fork"), ("crossing I6", "crossing"))
  with_server(() => {
    begin_game()
    _ = send("ann", "domino I6 WE\ndomino H5 SE\ndomino I5 WS\n")
    _ = receive("bo")
    view = send("bo", "map\n")
    expect send("bo", "{line}\n").starts_with("blue stands a {piece} at I6")
    expect send("bo", "undo\n")
      == "blue takes back the {piece} at I6.\nTurn 1 of 1: blue may stand 3 pieces.\n"
    expect send("bo", "map\n") == view
  })
}

test "a piece that was taken back can't be pushed, and plays no part in the collapse"
    with scenarios {
  with_server(() => {
    begin_game()
    _ = send("ann", "domino I6 WE\ndomino J6 WN\ndomino J5 SE\n")
    _ = send("bo", "domino K5 WN\nundo\npass\n")
    expect send("bo", "push K5 N\n") == "error: no domino there has an end on that side\n"

    _ = send("ann", "push H6 E\n")
    ending = watch("bo", "push H6 E\n")
    expect ticks_in(ending).last() == "tick 15: red J5 falls E"
    expect ending.ends_with("Water: red 0, blue 0.\nGame over: nobody reached an oasis.\n")
  })
}

test "undo is refused with more words, and wherever pass is" with scenarios {
  with_server(() => {
    _ = receive("ann")
    expect send("ann", "undo\n") == not_seated
    expect send("ann", "undo I6\n")
      == "error: write \"undo\" to take back your last piece of this turn\n"
    _ = send("ann", "new 2 1 3\n")
    expect send("ann", "undo\n") == not_building

    _ = send("bo", "join 1\n")
    _ = send("ann", "domino I6 WE\ndomino J6 WN\n")
    _ = receive("bo")
    expect send("bo", "undo\n") == not_your_turn
    expect send("ann", "domino J5 SE\n") == receive("bo")
    expect send("ann", "undo\n") == not_your_turn and send("bo", "undo\n") == nothing_to_undo

    _ = send("bo", "domino K5 WN\npass\n")
    expect send("bo", "undo\n") == not_building
  })
}

test "three pieces can be taken back in each turn" with scenarios {
  with_server(() => {
    begin_game(turns: 2)
    expect send("ann", "domino I6 WE\nundo\n".repeat(3)).count("red takes back the domino") == 3
    expect send("ann", "undo\n") == nothing_to_undo
    _ = send("ann", "domino I6 WE\n")
    _ = receive("bo")
    expect send("ann", "undo\n") == no_undos_left and receive("bo") == ""

    for name in ["ann", "bo"] { _ = send(name, "pass\n") }
    _ = receive("ann")
    expect send("ann", "undo\n") == nothing_to_undo
    _ = send("ann", "domino J6 WN\n")
    expect send("ann", "undo\n")
      == "red takes back the domino at J6.\nTurn 2 of 2: red may stand 3 pieces.\n"
  })
}

test "however a turn ends, the next player can't take back its pieces" with scenarios {
  with_options("--move-time 4s", () => {
    begin_game()
    _ = send("ann", "domino I6 WE\n")
    match each("pass", "leave", "quit", "time", "lapse") {
      "time" => wait(5s)
      "lapse" => {
        close("ann")
        wait(5s)
      }
      command => _ = send("ann", "{command}\n")
    }

    expect receive("bo").ends_with("blue may stand 3 pieces.\n")
    expect send("bo", "undo\n") == nothing_to_undo
  })
}

test "a player with two turns in a row can't take back the first one's pieces" with scenarios {
  with_options("--move-time 4s", () => {
    begin_game(turns: 2)
    _ = send("bo", "leave\n")
    (line, pause) = each(("pass\n", 0s), ("domino J5 SE\n", 0s), ("", 5s))
    _ = send("ann", "domino I6 WE\ndomino J6 WN\n{line}")
    wait(pause)
    _ = receive("ann")
    expect send("ann", "undo\n") == nothing_to_undo
  })
}

test "a player who returns in their turn can take a piece back, and the clock runs on"
    with scenarios {
  with_options("--move-time 4s", () => {
    Begun { red_key: key, began, .. } = begin_game()
    _ = send("ann", "domino I6 WE\ndomino J6 WN\n")
    close("ann")
    _ = rejoin("ann", key)
    _ = receive("bo")

    wait(Duration.from_ms(began + 3000 - checkpoint().at))
    news = "red takes back the domino at J6.\nTurn 1 of 1: red may stand 2 pieces.\n"
    expect send("ann", "undo\n") == news and receive("bo") == news

    time_up = await_time_up("bo")
    expect 4000 <= checkpoint().at - began <= 5100  // A reply is read for 100 ms.
    expect time_up.starts_with("Time is up for red.\n") and receive("ann") == time_up
    expect send("ann", "undo\n") == not_your_turn
    expect send("ann", "map\n").contains("-*.---R1--  2 ")
  })
}

test "returning or taking over a seat gives no fourth undo" with scenarios {
  with_server(() => {
    game = begin_game()
    _ = send("ann", "{"domino I6 WE\nundo\n".repeat(3)}domino I6 WE\n")
    if each(true, false) { close("ann") }
    _ = rejoin("ann-2", game.red_key)
    expect send("ann-2", "undo\n") == no_undos_left
  })
}

test "an undo that races the clock either counts in full or changes nothing" with scenarios {
  var outcomes = Set<Bool>()
  for step in 0..20 {
    with_options("--move-time 4s", () => {
      begin_game()
      _ = send("ann", "domino I6 WE\n")
      wait(3s + 100ms * step)
      is_refused = send("ann", "undo\n").ends_with(not_your_turn)
      wait(2s)

      news = receive("bo")
      expect news.contains("red takes back") != is_refused and news.contains("-R1-") == is_refused
      expect news.ends_with("blue may stand 3 pieces.\n")
      outcomes.add(is_refused)
    })
  }

  expect outcomes.size == 2  // Each side won some of the races.
}

test "when two connections race to undo for one seat, the piece is taken back once" with scenarios {
  with_server(() => {
    game = begin_game()
    expect send("ann", "domino I6 WE\n") == receive("bo")
    lines = [("ann", "undo\n"), ("ann-2", "rejoin 1 {game.red_key}\nundo\n")]
    replies = simulate(only: [], () => tasks.map(lines, ((name, line)) => send(name, line)))
    expect replies[0].ends_with(not_seated) != replies[1].ends_with(nothing_to_undo)
    expect receive("bo")
      == "red takes back the domino at I6.\nTurn 1 of 1: red may stand 3 pieces.\n"
  })
}
