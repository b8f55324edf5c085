// The 30 minutes for which a client may be silent outside a game.
import server/scenarios { close, wait, write_bytes }
import ../main { with_options, with_server }
import ./clients { receive, send, send_until, watch }
import ./setups { build_to_an_oasis }

fn expect_30_minutes_of_silence(connection: Str) {
  wait(29m + 55s)
  expect receive(connection) == ""
  wait(5s)
  reply = write_bytes(connection, "", 1s)
  expect reply.bytes() == "You were silent for too long. Goodbye.\n" and reply.is_closed()
}

test "a silent client is dropped from the lobby, but not from a seat" with scenarios {
  with_server(() => {
    _ = send("ann", "new 2\n")
    _ = receive("bo")
    wait(31m)
    expect receive("bo") == "You were silent for too long. Goodbye.\n"
    expect send("ann", "leave\n") == "You left the game.\n"
  })
}

test "outside a game, each line gives a client another 30 minutes" with scenarios {
  with_server(() => {
    _ = send("ann", each("", "new 2\n"))
    wait(20m)
    _ = send("ann", "leave\n{each("", "\n", "gam", "x".repeat(300))}")
    expect_30_minutes_of_silence("ann")
  })
}

test "a player who waited long for the last push can stay for another game" with scenarios {
  with_options("--move-time 1h", () => {
    build_to_an_oasis()
    _ = send("ann", "push H6 E\n")
    wait(40m)
    _ = send("bo", "push H6 E\n")
    expect watch("ann").ends_with("Game over: blue wins.\n")
    expect send("ann", "new 2\n").contains("red joins game 2")
  })
}

test "however a player's game ends, they may then be silent for 30 minutes" with scenarios {
  with_options("--move-time 45m --tick {each("250ms", "10s")}", () => {
    build_to_an_oasis()
    _ = send("ann", "push H6 E\n{"x".repeat(each(0, 2, 300))}")
    wait(each(1m, 40m))
    match each("push", "leave", "drop", "time") {
      "push" => _ = send("bo", "push H6 E\n")
      "leave" => _ = send("bo", "leave\n")
      "drop" => close("bo")
      else => {}
    }

    expect send_until("ann", "", "Game over", 1h).ends_with("Game over: blue wins.\n")
    expect_30_minutes_of_silence("ann")
  })
}
