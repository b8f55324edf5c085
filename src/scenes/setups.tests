// Games and crowds that the scenes of several subjects begin with.
import net
import tasks
import server/scenarios { checkpoint, close }
import ./clients { await_time_up, key_in, receive, send }

pub const four_players: List<Text> = ["ann", "bo", "cy", "di"]

// `began` is when Blue's join was sent, in milliseconds.
pub data Begun { red_key: Text, blue_key: Text, began: Int }

// Ann is red and Bo is blue. This map has oases at D4, K4, L8 and elsewhere.
pub fn begin_game(turns: Int = 1) -> ignorable Begun {
  red_key = key_in(send("ann", "new 2 {turns} 3\n"))
  began = checkpoint().at
  blue_key = key_in(send("bo", "join 1\n"))
  _ = receive("ann")
  Begun { red_key, blue_key, began }
}

// Red builds most of the way to the oasis at K4, and Blue finishes the line from two sides.
pub fn build_to_an_oasis() -> ignorable Begun {
  game = begin_game()
  _ = send("ann", "domino I6 WE\ndomino J6 WN\ndomino J5 SE\n")
  _ = send("bo", "domino K5 WN\nfork J5 SEN\ndomino J4 SE\n")
  _ = receive("ann")
  game
}

// In two turns, each color builds its own line from the hub to an oasis.
pub fn build_to_four_oases() {
  _ = send("ann", "new 4 2 3\n")
  for name in four_players[1..] { _ = send(name, "join 1\n") }
  _ = send("ann", "domino I6 WE\ndomino J6 WN\ndomino J5 SE\n")
  _ = send("bo", "domino H5 SN\ndomino H4 SN\ndomino H3 SW\n")
  _ = send("cy", "domino G6 EW\ndomino F6 EW\ndomino E6 EN\n")
  _ = send("di", "domino H7 NS\ndomino H8 NS\ndomino H9 NE\n")
  _ = send("ann", "domino K5 WN\npass\n")
  _ = send("bo", "domino G3 EW\ndomino F3 EN\npass\n")
  _ = send("cy", "domino E5 SN\ndomino E4 SW\npass\n")
  _ = send("di", "domino I9 WE\ndomino J9 WS\npass\n")
}

pub fn push_time_with_red_lapsed() -> ignorable Begun {
  game = begin_game()
  close("ann")
  _ = await_time_up("bo")
  expect send("bo", "pass\n").ends_with("\nTime to push, in secret. Waiting for blue.\n")
  game
}

// A stranger joins game 1 and leaves it, this many hundred times, and reads their own replies.
pub fn come_and_go(hundreds: Int, stranger: Str = "stranger") {
  for _ in 0..hundreds {
    expect send(stranger, "join 1\nleave\n".repeat(100)).count("You left the game.\n") == 100
  }
}

// Red, who is away, returns and drops this many times, and reads their own replies.
pub fn return_and_drop(key: Str, times: Int) {
  for _ in 0..times {
    socket = net.connect("127.0.0.1", scenarios.port)
    socket.add("rejoin 1 {key}\n")
    var reply = List<u8>()
    while not reply.contains("You are red.") {
      expect tasks.limit_waits(1s, () => Net.read(socket, edit reply, 1 << 12)) is :ok(_)
    }

    Net.close(socket)
    _ = tasks.sleep(1ms)
  }
}
