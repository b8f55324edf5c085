// The greeting, the help, and lines that are mistyped, blank, unfinished or too long.
import server/scenarios { write_bytes }
import ../main { with_server }
import ./clients { receive, send, watch }
import ./setups { build_to_an_oasis }

test "a client is greeted, may mistype, and can quit" with scenarios {
  with_server(() => {
    expect receive("ann").starts_with("Welcome to Dominoes Across the Dunes.")
    expect send("ann", "dance\n").starts_with("error: unknown command")
    expect send("ann", "{"x".repeat(5000)}\n") == "error: that line is too long\n"

    reply = write_bytes("ann", "quit\r\n", 1s)
    expect reply.bytes() == "Goodbye.\n"
    expect reply.is_closed()
  })
}

test "the rules and the commands are explained in 80 columns" with scenarios {
  with_server(() => {
    text = send("ann", "rules\nhelp\n")
    expect text.contains("An exact tie is shared.") and text.contains("push CELL SIDE")
    expect text.contains("If you're cut off") and text.contains("rejoin GAME KEY")
    expect text.contains("You may take back three pieces") and text.count("\n  undo ") == 2
    expect text.lines().all(line => line.size <= 80)
  })
}

test "a line can have 256 bytes, and a blank one is ignored" with scenarios {
  with_server(() => {
    _ = receive("ann")
    expect send("ann", "\n \r\n") == ""
    expect send("ann", "{"games".pad_end(256)}{each("\n", "\r\n")}").starts_with("No game needs")
    expect send("ann", "{"games".pad_end(257)}\n") == "error: that line is too long\n"
  })
}

test "a player who is partway through too long a line is told that the game has begun"
    with scenarios {
  with_server(() => {
    _ = send("ann", "new 2\n{"x".repeat(300)}")
    _ = send("bo", "join 1\n")
    expect receive("ann").ends_with("Turn 1 of 6: red may stand 3 pieces.\n")
  })
}

test "an unfinished line of any size holds up no news, and gets one reply when it ends"
    with scenarios {
  size = each(5, 255, 256, 257, 258, 513, 5000, 100_000)
  with_server(() => {
    build_to_an_oasis()
    _ = send("ann", "push H6 E\n")
    _ = receive("bo")

    // It ends in a command, which mustn't be run if the line is too long.
    line = "games".pad_start(size)
    cut = each(1, size / 2, size - 5)
    expect send("ann", line[..cut]) == "" and send("ann", line[cut..]) == ""
    expect watch("bo", "push H6 E\n") == watch("ann")

    no_games = "No game needs players. Start one with: new 2\n"
    reply: Str = if size <= 256 { no_games } else { "error: that line is too long\n" }
    expect send("ann", "{each("\n", "\r\n")}games\n") == reply + no_games
  })
}

test "odd bytes, tabs, leading zeros and extreme numbers are each read or refused" with scenarios {
  with_server(() => {
    _ = receive("ann")
    expect write_bytes("ann", [0xFF, 0xFE, '\n'], 1s).bytes()
      == "error: unknown command (try: help)\n"
    expect send("ann", "NEW\t02\t01\t003\n")
      .contains("\nred joins game 1: 1 of 2 players, 1 turn each, seed 3\n")

    _ = send("ann", "leave\n")
    expect send("ann", "new 2 1 9223372036854775808\n")
      .starts_with("error: write \"new PLAYERS [TURNS [SEED]]\" to ")
    expect send("ann", "new 4 50 9223372036854775807\n")
      .contains("\nred joins game 2: 1 of 4 players, 50 turns each, seed 9223372036854775807\n")

    _ = send("ann", "leave\n")
    expect send("ann", "join 0\njoin -1\n") == "error: there's no such game\n".repeat(2)
    expect send("ann", "join one\n") == "error: write \"join GAME\" to take a seat in a game\n"
  })
}
