// What a shutdown does to clients and their games.
import tasks
import server/scenarios { checkpoint, send_sigterm, wait }
import ../main { with_options, with_server }
import ./clients { receive, send, watch }
import ./setups { begin_game, build_to_an_oasis, come_and_go }

// Sends SIGTERM, and acts while the server is stopping.
fn during_shutdown(act: fn()) {
  _ = tasks.all(
    () => {
      wait(200ms)
      act()
    },
    () => send_sigterm(),
  )
}

test "a shutdown doesn't wait for an idle client" with scenarios {
  with_server(() => {
    _ = receive("ann")
    since = checkpoint()
    send_sigterm()
    expect since.exit_codes() == [0]
    elapsed_ms = checkpoint().at - since.at
    expect elapsed_ms < 3000
    expect receive("ann") == "The server is shutting down. Goodbye.\n"
  })
}

test "a host whose socket is full of news can't hold up a shutdown" with scenarios {
  with_server(() => {
    _ = send("ann", "new 3\n")
    come_and_go(12)
    wait(each(0s, 90s))
    since = checkpoint()
    send_sigterm()
    elapsed_ms = checkpoint().at - since.at
    expect since.exit_codes() == [0] and elapsed_ms <= 4000
  })
}

test "at any pace and any point in a collapse, a shutdown shows all the rest at once"
    with scenarios {
  var whole = ""
  with_server(() => {
    build_to_an_oasis()
    _ = send("ann", "push H6 E\n")
    _ = receive("bo")
    whole = watch("bo", "push H6 E\n")
  })

  expect whole.ends_with("Game over: blue wins.\n")
  tick = each(250ms, 2s, 5s, 1m)
  with_options("--tick {tick}", () => {
    build_to_an_oasis()
    _ = send("ann", "push H6 E\n")
    _ = receive("bo")
    start = send("bo", "push H6 E\n")
    wait(tick * each(0, 4, 5, 19))

    since = checkpoint()
    send_sigterm()
    elapsed_ms = checkpoint().at - since.at
    expect start + receive("bo") == "{whole}The server is shutting down. Goodbye.\n"
    expect receive("ann") == "{whole}The server is shutting down. Goodbye.\n"
    expect since.exit_codes() == [0] and elapsed_ms < 1000
  })
}

test "a player whom a shutdown cuts off doesn't forfeit their push" with scenarios {
  with_server(() => {
    build_to_an_oasis()
    _ = send("ann", "push H6 E\nma")
    during_shutdown(() => _ = send("bo", "map\n"))
    expect receive("ann") == "The server is shutting down. Goodbye.\n"
  })
}

test "at no stage does a shutdown make anyone leave, or run out of time" with scenarios {
  with_server(() => {
    match each("gathering", "building", "pushing") {
      "gathering" => {
        _ = send("ann", "new 3\n")
        _ = send("bo", "join 1\n")
      }
      "building" => begin_game()
      else => {
        build_to_an_oasis()
        _ = send("ann", "push H6 E\n")
      }
    }

    // Ann's unfinished line keeps her there to the end. Bo is cut off once he has had a reply.
    _ = send("ann", "ma")
    wait(each(0s, 298s))
    during_shutdown(() => _ = send("bo", each("", "map\n", "ma")))
    expect receive("ann") == "The server is shutting down. Goodbye.\n"
  })
}
