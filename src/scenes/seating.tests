// Listing, opening and joining games, and leaving them before they begin.
import random
import tasks
import server/scenarios { close, wait }
import ../main { with_server }
import ./clients { catch_up, key_in, receive, send }
import ./setups { come_and_go }

test "a game is listed until it's full, and then it begins" with scenarios {
  with_server(() => {
    opened = send("ann", "new 2 1 3\n")
    expect opened.ends_with("""
      You are red.
      If you're cut off, come back with: rejoin 1 {key_in(opened)}
      red joins game 1: 1 of 2 players, 1 turn each, seed 3
      Waiting for 1 more player.

      """)
    expect send("ann", "new 2\n") == "error: you're already in a game\n"
    expect send("bo", "games\n").ends_with("\ngame 1: 1 of 2 players, 1 turn each, seed 3\n")
    expect send("bo", "join 2\n") == "error: there's no such game\n"
    expect send("bo", "map\n").starts_with("error: you aren't in a game")

    joined = send("bo", "join 1\n")
    expect joined.ends_with("Turn 1 of 1: red may stand 3 pieces.\n")
    expect joined == """
      You are blue.
      If you're cut off, come back with: rejoin 1 {key_in(joined)}
      {receive("ann")}
      """
    expect send("bo", "map\n").ends_with("You are blue. Turn 1 of 1: red may stand 3 pieces.\n")

    expect send("cy", "games\n").contains("No game needs players.")
    expect send("cy", "join 1\n") == "error: that game has already begun\n"
  })
}

test "a game with no seed gets a fresh one, which makes the same map again" with scenarios {
  with_server(() => {
    var seeds = Set<Text>()
    for round in 0..5 {
      seed = send("ann", "new 2\n").cut_text("seed ").1?.lines().first() else panic("no seed")
      seeds.add(copy seed)
      _ = send("bo", "new 2 6 {seed}\n")
      expect send("ann", "map\nleave\n") == send("bo", "map\nleave\n")
      expect seeds.size == round + 1
    }
  })
}

test "of three clients that race for the last seat, one gets it" with scenarios {
  with_server(() => {
    _ = send("ann", "new 2\n")
    replies = simulate(only: [], () => tasks.map_index(3, i => send("racer-{i}", "join 1\n")))
    expect replies.count(reply => reply.contains("You are blue.")) == 1
    expect replies.count(reply => reply.ends_with("that game has already begun\n")) == 2
  })
}

test "a dropped connection frees its seat, and an empty game is removed" with scenarios {
  with_server(() => {
    _ = send("ann", "new 3\n")
    _ = send("bo", "join 1\n")
    close("ann")
    expect receive("bo") == "red leaves.\nWaiting for 2 more players.\n"
    expect send("bo", "leave\n") == "You left the game.\n"
    expect send("bo", "join 1\n") == "error: there's no such game\n"
  })
}

test "a host who keeps up is told of each join and each leave" with scenarios {
  with_server(() => {
    _ = send("ann", "new 3 6 3\n")
    joined = "blue joins game 1: 2 of 3 players, 6 turns each, seed 3\nWaiting for 1 more player.\n"
    left = "blue leaves.\nWaiting for 2 more players.\n"
    _ = send("stranger", "join 1\n")
    expect receive("ann") == joined
    wait(1s)
    _ = send("stranger", "leave\n")
    expect receive("ann") == left

    for _ in 0..10 {
      come_and_go(2)
      expect catch_up("ann") == (joined + left).repeat(200)
    }
  })
}

test "the newest 50 open games are listed, and the rest are counted" with scenarios {
  with_server(() => {
    var rng = random.new(each(0..3))
    var waiting = List<Int>()
    _ = receive("ann")
    for id in 1..=110 {
      _ = send("host-{id}", "new 2\n")
      waiting.push(id)

      // A game that has begun, or has been given up, is neither listed nor counted.
      if id > 1 and rng.chance(0.35) {
        gone = waiting.remove(rng.below(waiting.size))
        _ = if rng.chance(0.5) {
          send("guest-{id}", "join {gone}\n")
        } else {
          send("host-{gone}", "leave\n")
        }
      }

      var expected = waiting.last_items(50).map(each => "game {each}")
      if waiting.size > 50 { expected.push("Older games not shown: {waiting.size - 50}.") }
      reply = send("ann", "games\n")
      expect reply.lines().map(line => copy line.cut_text(": 1 of 2").0) == expected
    }

    expect waiting.size > 60
  })
}

test "games says how many older games it doesn't show, and they can be joined" with scenarios {
  with_server(() => {
    for i in 1..=53 { _ = send("host-{i}", "new 2 6 {i}\n") }
    _ = receive("ann")
    newest = List.filled_by(50, i => "game {i + 4}: 1 of 2 players, 6 turns each, seed {i + 4}\n")
    expect send("ann", "games\n") == "{newest.join("")}Older games not shown: 3.\n"

    for i in 1..=3 {
      expect send("guest-{i}", "join {i}\n").ends_with("red may stand 3 pieces.\n")
    }

    expect send("ann", "games\n") == newest.join("")
  })
}

test "a game outlasts its host, whose seat goes to the next to join" with scenarios {
  with_server(() => {
    first_key = key_in(send("ann", "new 3 1 3\n"))
    _ = send("bo", "join 1\n")
    _ = send("ann", "leave\n")
    expect send("cy", "games\n").ends_with("\ngame 1: 1 of 3 players, 1 turn each, seed 3\n")
    expect send("cy", "join 1\n").starts_with("You are red.\n")

    joined = send("ann", "join 1\n")
    expect joined.starts_with("You are green.\n") and key_in(joined) != first_key
    expect joined.ends_with("\nTurn 1 of 1: red may stand 3 pieces.\n")
    expect send("cy", "pass\n").contains("\nred passes.\n")
  })
}
