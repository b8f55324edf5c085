// The limit that --max-games sets.
import random
import tasks
import server/scenarios { close, wait }
import ../main { with_options }
import ./clients { receive, rejoin, send, too_many_games }
import ./setups { begin_game }

// Ends a game for two that has begun, in one of the ways that need no clock.
fn end_at_once(id: Int, edit rng: random.Rng) {
  is_scored = rng.chance(0.5)
  _ = send("host-{id}", if is_scored { "pass\n" } else { "quit\n" })
  _ = send("guest-{id}", if is_scored { "pass\npush H6 E\n" } else { "leave\n" })
  if is_scored { _ = send("host-{id}", "push H6 E\n") }
}

test "at the limit on games, only a new one is refused, until one is scored" with scenarios {
  with_options("--max-games 2", () => {
    game = begin_game()
    for name in ["ann", "bo"] { close(name) }
    _ = send("host", "new 3\n")
    _ = receive("cy")
    expect send("cy", "new 2\n") == too_many_games
    expect send("cy", "new 9\n").starts_with("error: write \"new PLAYERS [TURNS [SEED]]\" to ")
    expect send("host", "new 2\n") == "error: you're already in a game\n"
    expect send("cy", "join 2\n").starts_with("You are blue.\n")

    _ = send("ann", "rejoin 1 {game.red_key}\npass\n")
    _ = send("bo", "rejoin 1 {game.blue_key}\npass\npush H6 E\n")
    expect not send("ann", "push H6 E\n").contains("error")
    expect send("di", "new 2\n").contains("red joins game 3: ")
    ending = rejoin("ed", game.red_key)
    expect ending.starts_with("Game 1 is over.\nred pushes H6 E.\nblue pushes H6 E.\n")
    expect ending.ends_with("Game over: nobody reached an oasis.\n")
  })
}

test "a game with nobody connected counts toward the limit until it ends" with scenarios {
  with_options("--max-games 1 --move-time 2s", () => {
    _ = send("host", "new 2\nleave\n")
    expect send("ann", "new 2 3 3\n").contains("red joins game 2: ")
    _ = send("bo", "join 2\n")
    for name in ["ann", "bo"] { close(name) }
    wait(1s)
    expect send("host", "new 2\n") == too_many_games
    wait(8s)
    expect send("host", "new 2\n").contains("red joins game 3: ")
  })
}

test "of three clients that race for the last game, one gets it" with scenarios {
  with_options("--max-games 2", () => {
    _ = send("ann", "new 2\n")
    replies = simulate(only: [], () => tasks.map_index(3, i => send("racer-{i}", "new 2\n")))
    expect replies.count(reply => reply.contains("red joins game 2: ")) == 1
    expect replies.count(reply => reply.ends_with(too_many_games)) == 2
  })
}

test "however games begin and end, a new one is refused just when the limit is reached"
    with scenarios {
  seed = each(0..8)
  limit = 1 + seed % 4
  with_options("--max-games {limit} --move-time 3m", () => {
    var rng = random.new(seed), last_id = 0, refusal_count = 0
    var waiting = List<Int>(), begun = List<Int>(), empty_count = 0
    for _ in 0..80 {
      match rng.below(10) {
        0 if not waiting.is_empty() => {
          host = "host-{waiting.remove(rng.below(waiting.size))}"
          if rng.chance(0.5) { close(host) } else { _ = send(host, "leave\n") }
        }
        1 | 2 if not waiting.is_empty() => {
          id = waiting.remove(rng.below(waiting.size))
          expect send("guest-{id}", "join {id}\n").ends_with("red may stand 3 pieces.\n")
          begun.push(id)
        }
        3 if not begun.is_empty() => end_at_once(begun.remove(rng.below(begun.size)), edit rng)
        4 if not begun.is_empty() => {
          id = begun.remove(rng.below(begun.size))
          for name in ["host-{id}", "guest-{id}"] { close(name) }
          empty_count += 1
        }
        5 if rng.chance(0.3) => {
          wait(9m + 5s)                         // Every game that has begun runs out of time.
          _ = send("host-{last_id + 1}", "\n")  // The next host mustn't be dropped as silent.
          begun.clear()
          empty_count = 0
        }
        else => {
          reply = send("host-{last_id + 1}", "new 2 1 3\n")
          if waiting.size + begun.size + empty_count == limit {
            expect reply.ends_with(too_many_games)
            refusal_count += 1
          } else {
            last_id += 1
            expect reply.contains("red joins game {last_id}: ")
            waiting.push(last_id)
          }
        }
      }
    }

    expect refusal_count > 0 and last_id > limit
  })
}
