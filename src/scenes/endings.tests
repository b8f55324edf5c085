// The endings that are kept for players who missed them.
import tasks
import server/scenarios { checkpoint, close, wait }
import ../main { with_options, with_server }
import ./clients { no_such_key, not_seated, receive, rejoin, send, ticks_in, watch }
import ./setups { begin_game, build_to_an_oasis, push_time_with_red_lapsed }

// What a key gives for game 1, if a player who stayed read this. Its first line is the last news.
fn missed_ending(watched: Str) -> Text {
  "Game 1 is over.\n{watched.cut('\n').1 else panic("no ending")}"
}

// Red pushes and drops, and Blue's push ends the game. Returns the reply that the keys should get.
fn end_without_red() -> Text {
  _ = send("ann", "push H6 E\n")
  close("ann")
  _ = receive("bo")
  missed_ending(watch("bo", "push I6 E\n"))
}

fn score_quick_games(first: Int, last: Int) {
  for id in first..=last {
    _ = send("cy", "new 2 1 3\n")
    _ = send("di", "join {id}\nleave\n")
    expect watch("cy", "pass\npush H6 E\n").contains("Game over")
  }
}

test "a key gives a missed ending at once and as often as asked, and seats nobody" with scenarios {
  with_server(() => {
    game = build_to_an_oasis()
    ending = end_without_red()
    expect ending.starts_with("Game 1 is over.\nred pushes H6 E.\n")
    expect ending.ends_with("\nWater: red 0, blue 12.\nGame over: blue wins.\n")

    for key in [game.red_key, game.blue_key, game.red_key] { expect rejoin("ann", key) == ending }
    expect rejoin("ann", "x") == no_such_key and rejoin("ann", game.red_key, "2") == no_such_key
    expect send("ann", "map\n") == not_seated and receive("bo") == ""
    expect send("ann", "new 2\nrejoin 1 {game.red_key}\n").ends_with("you're already in a game\n")
  })
}

test "the 100 most recently scored games are kept, whenever they were opened" with scenarios {
  with_server(() => {
    game = build_to_an_oasis()
    newest = each(1, 4)
    score_quick_games(2, newest)
    ending = end_without_red()

    // A game that isn't scored doesn't count.
    _ = send("cy", "new 2\nleave\n")
    score_quick_games(newest + 2, newest + 100)
    expect rejoin("ann", game.red_key) == ending and rejoin("ann", game.blue_key) == ending
    score_quick_games(newest + 101, newest + 101)
    expect rejoin("ann", game.red_key) == no_such_key
      and rejoin("ann", game.blue_key) == no_such_key
  })
}

test "a game is scored when the time to push runs out, even with nobody connected" with scenarios {
  with_server(() => {
    game = build_to_an_oasis()
    (line, verdict) = each(("push H6 E\n", "blue wins"), ("", "nobody reached an oasis"))
    _ = send("ann", line)
    for name in ["ann", "bo"] { close(name) }
    wait(301s)

    ending = rejoin("ann", game.red_key)
    expect ending.starts_with("Game 1 is over.\n") and ending.ends_with("Game over: {verdict}.\n")
    expect rejoin("bo", game.blue_key) == ending
  })
}

test "a player who ends a game by leaving doesn't get its ending" with scenarios {
  with_server(() => {
    game = build_to_an_oasis()
    _ = send("ann", "push H6 E\n")
    close("ann")
    _ = send("bo", "leave\n")
    expect rejoin("bo", game.blue_key) == no_such_key
    expect rejoin("ann", game.red_key).ends_with("Game over: blue wins.\n")
  })
}

test "a lapsed player gets the ending" with scenarios {
  with_options("--move-time 4s", () => {
    game = push_time_with_red_lapsed()
    ending = missed_ending(watch("bo", "push H6 E\n"))
    expect rejoin("ann", game.red_key) == ending
  })
}

test "a return that races the last push gets the ending, one way or the other" with scenarios {
  with_server(() => {
    game = build_to_an_oasis()
    _ = send("ann", "push H6 E\n")
    close("ann")
    lines = [("ann", "rejoin 1 {game.red_key}\n"), ("bo", "push I6 E\n")]
    replies = simulate(only: [], () => tasks.map(lines, ((name, line)) => watch(name, line)))
    expect replies[0].cut_text("red pushes").1 == replies[1].cut_text("red pushes").1
    expect replies[0].ends_with("Game over: blue wins.\n")
  })
}

test "a key gives the ending during the collapse, and a quit that waits for it voids nothing"
    with scenarios {
  with_options("--tick 1s", () => {
    game = begin_game()
    _ = send("ann", "domino I6 WE\npass\n")
    _ = send("bo", "pass\n")
    _ = send("ann", "push H6 E\n")
    _ = receive("bo")

    pushed_at = checkpoint().at
    start = send("bo", "push H6 E\nquit\n")
    ending = rejoin("bo-2", game.blue_key)
    expect checkpoint().at - pushed_at < 1000
    expect ticks_in(ending).last() == "tick 5: red I6 falls E"
    expect ending.ends_with("\nGame over: nobody reached an oasis.\n")

    expect missed_ending(start + watch("bo")) == "{ending}Goodbye.\n"
    expect 5000 <= checkpoint().at - pushed_at <= 5200  // A reply is read for 100 ms.
    expect rejoin("bo-2", game.blue_key) == ending
  })
}
