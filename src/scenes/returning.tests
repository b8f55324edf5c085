// Being cut off, and getting a seat back with its key.
import tasks
import server/scenarios { checkpoint, close, wait }
import ../main { with_options, with_server }
import ../picture
import ./clients { key_in, no_such_key, not_seated, receive, rejoin, send, taken_over }
import ./setups { Begun, begin_game, build_to_an_oasis, build_to_four_oases }

test "a player who is cut off keeps their turn, their pieces and their clock" with scenarios {
  with_server(() => {
    Begun { red_key: key, began, .. } = begin_game()
    _ = send("ann", "domino I6 WE\n")
    _ = receive("bo")
    status = "Turn 1 of 1: red may stand 2 pieces.\n"
    map = copy send("bo", "map\n").trim_suffix("You are blue. {status}")
    expect map.ends_with("\n{picture.legend}\n")

    close("ann")
    expect receive("bo") == "red is cut off.\n{status}"
    expect send("bo", "map\n") == "{map}Away: red.\nYou are blue. {status}"

    wait(Duration.from_ms(began + 2500 - checkpoint().at))
    expect rejoin("ann", key.upper_ascii())
      == "Welcome back.\n{map}You are red. {status}You have 297s left.\n"
    expect receive("bo") == "red is back.\n{status}"
  })
}

test "a player who comes back isn't shown their push, and can't change it" with scenarios {
  with_server(() => {
    game = build_to_an_oasis()
    _ = send("ann", "push H6 E\n")
    view = send("ann", "map\n")
    expect view.ends_with("\nYou are red. Time to push, in secret. Waiting for blue.\n")

    close("ann")
    expect rejoin("ann", game.red_key) == "Welcome back.\n{view}"
    expect send("ann", "push H6 W\n") == "error: you've already chosen your push\n"
    close("ann")
    expect send("bo", "push I6 E\n").contains("\nred pushes H6 E.\nblue pushes I6 E.\n")
  })
}

test "those who are away are listed in seat order, and nobody can join in their place"
    with scenarios {
  with_server(() => {
    build_to_four_oases()
    close("cy")
    close("ann")
    expect send("bo", "map\n").contains("\nAway: red, green.\nYou are blue. ")
    expect send("ed", "join 1\n").ends_with("\nerror: that game has already begun\n")
  })
}

test "a game waits for an away player, even if the last connected one leaves" with scenarios {
  with_server(() => {
    game = begin_game()
    close("ann")
    _ = send("bo", "leave\n")
    expect rejoin("ann", game.red_key)
      .contains("\nYou are red. Turn 1 of 1: red may stand 3 pieces.\n")
  })
}

test "a game with nobody connected waits for them" with scenarios {
  with_options("--move-time 2s", () => {
    game = begin_game(turns: 3)
    for name in ["ann", "bo"] { close(name) }
    wait(1s)
    expect rejoin("ann", game.red_key)
      .contains("\nYou are red. Turn 1 of 3: red may stand 3 pieces.\n")
  })
}

test "a key takes over a seat that's still connected, and the others hear nothing" with scenarios {
  with_server(() => {
    game = begin_game()
    view = send("ann", "map\n")
    expect rejoin("ann-2", game.red_key.upper_ascii())
      == "Welcome back.\n{view}You have 299s left.\n"
    expect receive("ann") == taken_over
    expect send("ann", "pass\nleave\n") == not_seated.repeat(2)
    if each(true, false) { close("ann") } else { _ = send("ann", "quit\n") }

    expect receive("bo") == ""
    expect send("ann-2", "domino I6 WE\n").starts_with("red stands a domino at I6 EW.\n")
    expect rejoin("ann-3", game.red_key).contains("\nYou are red. Turn 1 of 1: red may stand 2")
    expect rejoin("bo-2", game.blue_key)
      .ends_with("You are blue. Turn 1 of 1: red may stand 2 pieces.\n")
  })
}

test "a seat can be taken over before the game begins" with scenarios {
  with_server(() => {
    key = key_in(send("ann", "new 2 1 3\n"))
    expect rejoin("ann-2", key).ends_with("\nYou are red. Waiting for 1 more player.\n")
    expect receive("ann") == taken_over
    close("ann")

    _ = send("bo", "join 1\n")
    expect receive("ann-2").ends_with("Turn 1 of 1: red may stand 3 pieces.\n")
  })
}

test "of three connections that race with one key, just one is left with the seat" with scenarios {
  with_server(() => {
    game = begin_game()
    replies = simulate(only: [], () => tasks.map_index(3, i => rejoin("racer-{i}", game.red_key)))
    heard = List.filled_by(3, i => replies[i] + send("racer-{i}", "map\n"))
    expect heard.all(text => text.starts_with("Welcome back.\n"))
    expect heard.count(text => text.ends_with(taken_over + not_seated)) == 2
    expect receive("ann") == taken_over and receive("bo") == ""
  })
}

test "a wrong key or game is refused, and nobody else hears of it" with scenarios {
  with_server(() => {
    game = begin_game()
    near_miss = "{game.red_key[..19]}{if game.red_key.ends_with("a") { "b" } else { "a" }}"
    expect rejoin("cy", "x") == no_such_key and rejoin("cy", near_miss) == no_such_key
    for id in ["2", "0", "-1", "99999999999999999999", "one"] {
      expect rejoin("cy", game.red_key, id) == no_such_key
    }

    other_key = key_in(send("di", "new 2\n"))
    expect rejoin("cy", game.red_key, "2") == no_such_key and rejoin("cy", other_key) == no_such_key
    expect send("cy", "map\n") == not_seated

    expect send("bo", "rejoin 1 x\nrejoin 1 {game.red_key}\nrejoin 1 {game.blue_key}\nrejoin x x\n")
      == "error: you're already in a game\n".repeat(4)
    expect receive("ann") == "" and receive("di") == ""
  })
}

test "a wrong key of any length gets the same refusal, even past the limit on a line"
    with scenarios {
  with_server(() => {
    game = begin_game()
    for size in [21, 247, 248, 249, 5000, 100_000] {
      key = game.red_key.pad_end(size, 'x')
      expect rejoin("cy", key) == no_such_key
      expect rejoin("bo", key) == "error: you're already in a game\n"
    }

    expect rejoin("cy", "é".repeat(200)) == no_such_key
    expect rejoin("cy", game.red_key.pad_end(300)) == "error: that line is too long\n"
    expect receive("ann") == ""
  })
}

test "leaving or quitting voids a key" with scenarios {
  with_server(() => {
    game = begin_game()
    (line, reply) = each(("leave\n", "You left the game.\n"), ("quit\n", "Goodbye.\n"))
    expect send("ann", line) == reply
    expect rejoin("cy", game.red_key) == no_such_key
    expect receive("bo").starts_with("red leaves.\n")
  })
}

test "dropping before the game begins voids a key, and the seat gets a fresh one" with scenarios {
  with_server(() => {
    _ = send("ann", "new 3\n")
    first = key_in(send("bo", "join 1\n"))
    close("bo")
    expect receive("ann").ends_with("\nblue leaves.\nWaiting for 2 more players.\n")
    expect rejoin("bo", first) == no_such_key

    joined = send("cy", "join 1\n")
    expect joined.contains("You are blue.\n") and key_in(joined) != first
    expect rejoin("bo", first) == no_such_key
  })
}
