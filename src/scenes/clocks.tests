// The clocks on turns and pushes, and players who lapse because they're away when theirs runs out.
import server/scenarios { checkpoint, close, wait }
import ../main { with_options, with_server }
import ./clients { await_time_up, no_such_key, receive, rejoin, send, watch }
import ./setups { Begun, begin_game, build_to_four_oases, push_time_with_red_lapsed }

test "a silent player loses the rest of their turn, and then their push" with scenarios {
  with_server(() => {
    begin_game()
    wait(4m)
    _ = send("ann", "domino I6 WE\n")
    wait(55s)
    expect receive("ann") == ""
    wait(5s)
    news = receive("ann")
    expect news.starts_with("Time is up for red.\n")
    expect news.ends_with("blue may stand 3 pieces.\n")

    // Each turn has its own five minutes.
    wait(290s)
    expect send("bo", "pass\npush H6 E\n").ends_with("Waiting for red.\n")
    wait(290s)
    expect receive("bo") == ""
    expect watch("bo").starts_with("Time is up for red.\nred makes no push.\nblue pushes H6 E.\n")
  })
}

test "a move that races the clock ends just one turn" with scenarios {
  var headlines = Set<Text>()
  for step in 0..20 {
    with_server(() => {
      begin_game()
      wait(299s + 100ms * step)
      is_refused = send("ann", "pass\n").ends_with("error: it isn't your turn\n")
      wait(2s)

      news = receive("bo")
      headline = if is_refused { "Time is up for red.\n" } else { "red passes.\n" }
      expect news.starts_with(headline)
      expect news.count("Turn ") == 1 and news.ends_with("blue may stand 3 pieces.\n")
      headlines.add(headline)
    })
  }

  expect headlines.size == 2  // Each side won some of the races.
}

test "the pushes have one clock, whatever happens while it runs" with scenarios {
  with_server(() => {
    build_to_four_oases()
    since = checkpoint()
    wait(100s)
    _ = send("ann", "push K5 N\n")
    wait(100s)
    _ = send("bo", "leave\n")
    wait(90s)
    expect send("cy", "map\npush A1 E\npush E4 W\n").ends_with("Waiting for yellow.\n")

    expect await_time_up("cy").starts_with("Time is up for yellow.\n")
    elapsed_ms = checkpoint().at - since.at
    expect 299_000 <= elapsed_ms <= 302_000  // The server looks at its clocks once a second.
  })
}

test "a game of silent players ends by itself, even if one stops partway through a line"
    with scenarios {
  with_server(() => {
    begin_game()
    _ = send("ann", each("domino I6", "x".repeat(5000)))
    wait(890s)
    expect receive("bo").ends_with("Time to push, in secret. Waiting for red, blue.\n")
    wait(15s)
    ending = receive("bo")
    expect ending.starts_with(
      "Time is up for red, blue.\nred makes no push.\nblue makes no push.\n"
    )
    expect ending.ends_with("Water: red 0, blue 0.\nGame over: nobody reached an oasis.\n")
  })
}

test "going and returning never restarts a clock, and the time left is never negative"
    with scenarios {
  with_options("--move-time 4s", () => {
    Begun { red_key: key, began, .. } = begin_game()

    // Red is away for 100 ms and back for 100. This has the time run out while Red is away, so that
    // no reply ends in that news.
    wait(100ms)
    var last_lines = List<Text>()
    while checkpoint().at - began < 5500 {
      close("ann")
      last_lines.push(copy rejoin("ann", key).lines().last() else panic("no reply"))
    }

    last_lines.dedup()
    expect last_lines == [
      "You have 3s left.",
      "You have 2s left.",
      "You have 1s left.",
      "You have 0s left.",
      "You are red. Turn 1 of 1: blue may stand 3 pieces.",
    ]
  })
}

test "a lapsed player's turns are skipped until they return, and stay lost" with scenarios {
  with_options("--move-time 4s", () => {
    Begun { red_key: key, began, .. } = begin_game(turns: 3)
    close("ann")
    expect await_time_up("bo").contains("\nTime is up for red.\n")
    expect 4000 <= checkpoint().at - began <= 5100  // A reply is read for 100 ms.
    expect send("bo", "pass\n").ends_with("\nTurn 2 of 3: blue may stand 3 pieces.\n")
    expect send("bo", "map\n").contains("\nAway: red.\n")

    expect rejoin("ann", key).ends_with("\nYou are red. Turn 2 of 3: blue may stand 3 pieces.\n")
    if each(true, false) { close("ann") }
    expect send("bo", "pass\n").ends_with("\nTurn 3 of 3: red may stand 3 pieces.\n")
  })
}

test "a lapsed player's push isn't awaited" with scenarios {
  with_options("--move-time 4s", () => {
    push_time_with_red_lapsed()
    expect send("bo", "push H6 E\n").starts_with("blue has chosen a push.\nred makes no push.\n")
  })
}

test "a lapsed player who returns while pushes are open is awaited again" with scenarios {
  with_options("--move-time 4s", () => {
    game = push_time_with_red_lapsed()
    status = "Time to push, in secret. Waiting for red, blue.\n"
    expect rejoin("ann", game.red_key).ends_with("{status}You have 3s left.\n")
    expect receive("bo") == "red is back.\n{status}"
    expect send("bo", "push H6 E\n")
      == "blue has chosen a push.\nTime to push, in secret. Waiting for red.\n"
  })
}

test "a game ends unscored once everyone has lapsed" with scenarios {
  with_options("--move-time 2s", () => {
    game = begin_game(turns: 3)
    for name in ["ann", "bo"] { close(name) }
    wait(8s)
    expect rejoin("ann", game.red_key) == no_such_key and rejoin("bo", game.blue_key) == no_such_key
  })
}

test "a game ends unscored when the last who hasn't lapsed leaves, even at the push"
    with scenarios {
  with_options("--move-time 4s", () => {
    game = push_time_with_red_lapsed()
    expect send("bo", "leave\n") == "You left the game.\n"
    expect rejoin("ann", game.red_key) == no_such_key
  })
}
