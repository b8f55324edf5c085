// Building, pushing, and what the players are shown of a collapse.
import tasks
import server/scenarios { checkpoint, close, wait }
import ../main { with_server }
import ./clients { receive, send, ticks_in, watch }
import ./setups { begin_game, build_to_an_oasis, build_to_four_oases }

// Blue crosses red's domino at K5, which has these ends. Returns the map as it's time to push.
fn build_a_crossing(red_ends: Str) -> Text {
  _ = send("ann", "new 2 2 3\n")
  _ = send("bo", "join 1\n")
  _ = send("ann", "domino I6 WE\nfork J6 NEW\ndomino K6 WN\n")
  _ = send("bo", "domino J5 SE\npass\n")
  _ = send("ann", "domino K5 {red_ends}\npass\n")
  _ = send("bo", "crossing K5\npass\n")
  _ = receive("ann")
  send("ann", "map\n")
}

// Returns the five characters that the last map in this text has for a cell, such as "K5".
fn drawn_at(text: Str, cell: Str) -> Text {
  label = "{cell[1..].pad_start(2)} "
  row = text.lines().last_where(line => line.starts_with(label)) else panic("no map")
  start = 3 + 5 * Int(cell[0] - 'A')
  copy row[start..start + 5]
}

test "players build in turn, and see each other's pieces" with scenarios {
  with_server(() => {
    begin_game()
    expect send("bo", "domino I6 WE\n") == "error: it isn't your turn\n"
    expect send("ann", "domino I6 NS\n").starts_with("error: one of its ends has to meet")

    news = "red stands a domino at I6 EW.\nTurn 1 of 1: red may stand 2 pieces.\n"
    expect send("ann", "domino i6 we\n") == news
    expect receive("bo") == news

    turn_end = send("ann", "fork H5 SEW\ndomino I5 WS\n")
    expect turn_end.contains("-R1---R2")
    expect turn_end.ends_with("Turn 1 of 1: blue may stand 3 pieces.\n")
    expect receive("bo") == turn_end

    expect send("bo", "crossing I6\n").starts_with("blue stands a crossing at I6.\n")
    building_end = send("bo", "pass\n")
    expect building_end.contains("-R1B-")
    expect building_end.ends_with("Time to push, in secret. Waiting for red, blue.\n")
  })
}

test "a game goes on without a player who quits or stays away in their turn" with scenarios {
  with_server(() => {
    begin_game()
    if each(true, false) {
      _ = send("ann", "quit\n")
    } else {
      close("ann")
      wait(301s)
    }

    expect receive("bo").ends_with("Turn 1 of 1: blue may stand 3 pieces.\n")
  })
}

test "a player's dominoes outlast a turn that runs out, and a player who leaves" with scenarios {
  with_server(() => {
    _ = send("ann", "new 3 1 3\n")
    for name in ["bo", "cy"] { _ = send(name, "join 1\n") }
    _ = send("ann", "domino I6 WE\ndomino J6 WN\n")
    wait(301s)
    _ = send("bo", "domino J5 SE\ndomino K5 WN\n")
    match each("leave", "quit", "lapse") {
      "lapse" => {
        close("bo")
        wait(301s)
      }
      command => _ = send("bo", "{command}\n")
    }

    _ = send("cy", "pass\npush H6 E\n")

    ending = watch("ann", "push H6 E\n")
    expect ending.contains("""
      tick 0: hub H6 falls E
      tick 5: red I6 falls E
      tick 10: red J6 falls N
      tick 15: blue J5 falls E
      tick 16: blue K5 falls N
      tick 21: blue WINS the oasis at K4

      """)
    expect ending.ends_with("Water: red 0, blue 12, green 0.\nGame over: blue wins.\n")
  })
}

test "a whole game is played, and its players can start another" with scenarios {
  with_server(() => {
    build_to_an_oasis()
    expect send("ann", "push H6 E\n").ends_with("Waiting for blue.\n")
    expect send("ann", "push I6 E\n") == "error: you've already chosen your push\n"
    _ = receive("bo")

    ending = watch("bo", "push I6 E\n")
    expect ending.starts_with("""
      blue has chosen a push.
      red pushes H6 E.
      blue pushes I6 E.
      tick 0: hub H6 falls E, red I6 falls E
      tick 5: red J6 falls N
      tick 10: red J5 falls NE
      tick 11: blue K5 falls N
      tick 13: blue J4 falls E
      tick 15: blue WINS the oasis at K4

      """)
    expect ending.ends_with("Water: red 0, blue 12.\nGame over: blue wins.\n")
    expect watch("ann") == ending
    expect send("ann", "new 2\n").contains("red joins game 2")
  })
}

test "a crossing shows who runs east and west, and then who runs north and south" with scenarios {
  (red_ends, push, standing, award, fallen) = each(
    ("WE", "H6 E", "-R1B-", "tick 20: blue", "-r1b-"),
    ("NS", "H6 E", "-B1R-", "tick 20: red", "-b1r-"),
    ("NS", "K6 N", "-B1R-", "tick 7: red", "-B1r-"),
  )
  with_server(() => {
    view = build_a_crossing(red_ends)
    expect drawn_at(view, "K5") == standing
    expect view.contains("R2B is a crossing, where red runs east and west, and blue north")
    expect view.lines().all(line => line.size < 80)

    _ = send("ann", "push {push}\n")
    ending = watch("bo", "push {push}\n")
    expect ending.contains("\n{award} WINS the oasis at K4\n")
    expect drawn_at(ending, "K5") == fallen
  })
}

test "four different pushes all count, and four equal scores share the win" with scenarios {
  with_server(() => {
    build_to_four_oases()
    _ = send("cy", "push E4 W\n")
    _ = send("ann", "push K5 N\n")
    _ = send("di", "push J9 S\n")

    ending = watch("bo", "push F3 N\n")
    expect ending.contains("""
      red pushes K5 N.
      blue pushes F3 N.
      green pushes E4 W.
      yellow pushes J9 S.
      tick 0: blue F3 falls N, green E4 falls W, red K5 falls N, yellow J9 falls S
      tick 2: green WINS the oasis at D4
      tick 3: blue WINS the oasis at F2, yellow WINS the oasis at J10
      tick 5: red WINS the oasis at K4

      """)
    expect ending.ends_with("""
      Water: red 12, blue 12, green 12, yellow 12.
      Game over: red and blue and green and yellow share the win.

      """)
  })
}

test "a tie at an oasis is shown as shared, and so is the win" with scenarios {
  with_server(() => {
    _ = send("ann", "new 2 2 3\n")
    _ = send("bo", "join 1\n")
    _ = send("ann", "domino H7 NS\ndomino H8 NS\ndomino H9 NE\n")
    _ = send("bo", "fork I9 WES\ndomino J9 WS\npass\n")
    _ = send("ann", "domino I10 NE\npass\n")
    _ = send("bo", "pass\npush H9 E\n")

    ending = watch("ann", "push H9 E\n")
    expect ending.contains("\ntick 9: red and blue SHARE the oasis at J10\n")
    expect ending.contains("r.-- (=)")
    expect ending.ends_with("Water: red 6, blue 6.\nGame over: red and blue share the win.\n")
  })
}

test "pushes that are sent at once both count, and the collapse is played once" with scenarios {
  with_server(() => {
    build_to_an_oasis()
    moves = [("ann", "push I6 E\n"), ("bo", "push J5 S\n")]
    endings = simulate(only: [], () => tasks.map(moves, ((name, line)) => watch(name, line)))
    expect endings[0] == endings[1]
    expect endings[0].count("tick 0: red J5 falls S, red I6 falls E\n") == 1
    expect endings[0].ends_with("Game over: nobody reached an oasis.\n")
  })
}

test "the collapse doesn't wait for a player who quits before pushing" with scenarios {
  with_server(() => {
    build_to_an_oasis()
    _ = send("ann", "push J4 E\n")
    _ = send("bo", "quit\n")
    ending = watch("ann")
    expect ending.starts_with("blue leaves.\nred pushes J4 E.\nblue makes no push.\n")
    expect ending.ends_with("Game over: blue wins.\n")
  })
}

test "the collapse is played at four ticks a second, and other clients carry on" with scenarios {
  with_server(() => {
    build_to_an_oasis()
    _ = send("ann", "push H6 E\n")
    since = checkpoint()
    expect send("bo", "push I6 E\ngames\n").ends_with("tick 0: hub H6 falls E, red I6 falls E\n")
    expect send("cy", "new 2 6 9\n").contains("red joins game 2")

    expect watch("bo")
      .ends_with("Game over: blue wins.\ngame 2: 1 of 2 players, 6 turns each, seed 9\n")
    elapsed_ms = checkpoint().at - since.at
    expect 15 * 250 <= elapsed_ms < 16 * 250
  })
}

test "each misfit is told why, and both dominoes of a crossing can be pushed" with scenarios {
  with_server(() => {
    begin_game()
    _ = send("ann", "domino I6 WE\ndomino H5 SE\ndomino I5 WS\n")
    _ = receive("bo")
    for (line, reason) in [
      ("domino K4 WE", "nothing can stand in an oasis"),
      ("domino G6 WEN", "a domino has two ends, and a fork has three"),
      ("crossing I5", "a crossing goes over a straight domino"),
      ("fork I6 WNS", "a fork over a domino has to keep both of its ends"),
    ] {
      expect send("bo", "{line}\n") == "error: {reason}\n"
    }

    expect send("bo", "crossing I6\n")
      == "blue stands a crossing at I6.\nTurn 1 of 1: blue may stand 2 pieces.\n"
    expect send("bo", "fork I6 WEN\n") == "error: that cell is taken\n"

    _ = send("bo", "pass\n")
    _ = send("ann", "push I6 E\n")
    ending = watch("bo", "push I6 N\n")
    expect ticks_in(ending) == [
      "tick 0: red I6 falls E, blue I6 falls N",
      "tick 5: red I5 falls W",
      "tick 7: red H5 falls S",
      "tick 9: hub H6 falls ESW",
    ]
    expect drawn_at(ending, "I6") == "-r1b-"
  })
}

test "two pushes of the hub one way and a third another way jam it" with scenarios {
  with_server(() => {
    _ = send("ann", "new 3 1 3\n")
    for name in ["bo", "cy"] { _ = send(name, "join 1\n") }
    for name in ["ann", "bo", "cy"] { _ = send(name, "pass\n") }
    for name in ["ann", "bo"] { _ = send(name, "push H6 E\n") }
    _ = receive("cy")

    ending = watch("cy", "push H6 N\n")
    expect ticks_in(ending) == ["tick 0: hub H6 jams"]
    expect drawn_at(ending, "H6") == "-*X--"
    expect ending.ends_with("Water: red 0, blue 0, green 0.\nGame over: nobody reached an oasis.\n")
  })
}
