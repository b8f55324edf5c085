# Reviews

## 2027-01-07, of 7fdf455
**No bug found.**

### What I tried
All of it was against the built server, over real sockets.
- 300 random games for two to four, of up to 50 turns and 145 dominoes, against a model of my own. They had takeovers, 16,700 undos and 25 shared oases. Each piece's fit, undo, fall, award and score agreed, as did the letters on each final map.
- `undo` of a fork over another's domino, after returning, after the clock ran out, and between two turns in a row.
- Odd lines: upper case, tabs, CR LF, bad UTF-8, 256 and 257 bytes, 5 MB, the largest seed, and a line cut short. Commands followed at once by a close or a reset. Extreme options.
- 14,000 waiting hosts, 150,000 games with nobody connected, and floods of commands, which delayed others by 4 ms at most. Shutdowns with those hosts, and during a collapse.
- Timing, which README.md names as a gap: `push O11 N` takes 4 microseconds longer than `push A1 N`. I saw no way for an opponent to use that.

### For the owner to decide
Each follows from a rule in NOTES.md, but could hurt a player. The worst is first.
1. **A stranger can fill the memory with empty games faster than they end.** You chose to have no limit on these, since they end by themselves. They do, but only after a move time. One script repeated `new 2 50 1`, a `join` from a second connection that then dropped, and `leave`. That took about 5 MB a second, so the default 5 minutes would allow some 1.4 GB. With `STET_MEMORY=256M` the server was full in 40 seconds. While it's full, every new connection is reset with no message, and the log shows a panic, so nobody can `rejoin`. With 64M, I also saw a player in another game disconnected as they sent its last push, which was lost. That's at odds with must-hold rule 9. The server recovered once the empty games ran out. Is no limit still what you want?
2. **An opponent can use up most of a slow reader's turn.** Red went and returned for 20 seconds, and then passed. Blue, reading steadily at 10 KB a second, learned of its turn 44 seconds into its 300. At 2 KB a second it was 230 seconds. A stranger who joins and leaves does the same to a host's first turn (29 and 176 seconds). Nobody was disconnected, and a fast reader had no delay. Should there be a limit on how often a client can go and return?
3. **A stranger can spoil any waiting game.** After a host's `new 2`, a stranger's `join` and `leave` begin the game with the host alone in it. The friend whom it was meant for gets `error: that game has already begun`. Should a host be able to keep a seat for someone?
4. **A stranger can wipe the kept endings.** Two connections scored 100 one-turn games in 0.04 seconds. A player who had just missed their ending then got `error: no seat has that key`. Should an ending be kept for a minimum time as well?

### What's called proved
In a scratch copy, each of these slips left every claim proved, and was caught by a test. README.md now calls those parts only tested.
- `undo` is made for whoever's turn it is, so that blue can take back red's piece.
- A `pass` makes another player lapse if they're away.
- News of others coming and going counts toward the 64 KB at which a client is disconnected.

## 2027-01-07, of 4a65698
**One bug found.** It needs a hostile opponent and a very slow reader.

### The bug: an opponent can keep a slow reader's moves from running until their time is up
- **Input.** With the default options, red types `new 2 1 3`, blue `join 1`, and red `pass`. Blue has a 4 KB receive buffer (`SO_RCVBUF`, set before connecting), and from here on reads 125 bytes every quarter of a second. Red drops and returns about 650 times a second, for the whole turn. 30 seconds into its 300, blue sends these five lines at once: `domino I6 WN`, `undo`, `domino I6 WE`, `domino J6 WN` and `domino J5 SE`.
- **The right answer.** All five run within about a minute, and three pieces stand. NOTES.md says of a client whose socket is full of such news that "its commands then run once a minute". If blue reads nothing at all, they do: all five ran together after 34 seconds. The owner has accepted that a slow reader's clock runs, but these moves reached the server with 270 seconds to spare.
- **What it did.** It mostly ran them one at a time, up to 128 seconds apart. In three runs of five, blue got `Time is up for blue.`, and then `error: this isn't the time to build` for the lines that were left. Once, only the first piece and its `undo` had run, so blue stood nothing.
- **Other cases.** Three plain pieces lost their third in one run of three. At 200 bytes a second, `map` and `push H6 E`, sent with 270 seconds left, ended in `blue makes no push.` in one run of two. At 1 KB a second, with a 16 KB buffer, the five lines took 178 seconds. With loopback's default buffers, I saw no wait over a minute, at any speed.

This isn't the last review's second question. That one is about hearing of a turn late, and here blue already knows of it.

### What else I tried
All of it was against the built server, over real sockets, and chosen because the last review doesn't list it.
- 800 random games on a real 3-second clock, 80 at a time, against a model of my own. Players dropped, returned, passed, pushed and left, with 3,017 timeouts and 695 lapses. Each status, `Away:` line and timeout agreed, as did which games were scored and which keys gave the ending.
- 32 minutes of real time. Two hosts and a player whose sockets were full of news kept their connections, and ended with the true status. A silent host kept their seat, and silent clients outside a game were dropped at 30 minutes. One that kept adding to too long a line wasn't, which hurts nobody.
- 40,000 scored games in a row, each on its own seed. Memory and open files stayed flat. All keys and maps were different, and each map's oases were where NOTES.md says.
- Lines of 255 to 600 bytes sent a byte at a time, first lines that resemble HTTP or telnet, Ctrl-C and SIGTERM during a collapse for three, and a full server.

### For the owner to decide
The last review's four questions are still open. These are new.
1. **A stranger who fills the server keeps a cut-off player out.** A waiting host is never timed out, so a stranger can hold every connection with `new 4`. With the server limited to 128 files, 78 such hosts filled it. Red then dropped, the stranger took that place too, and red's `rejoin` got `error: the server is full`. You chose not to limit clients by address. Should a waiting game expire, or room be kept for those who are away?
2. **Lines that are sent just before a close can be lost, but only for a player who has heard of others coming and going.** Red sends `domino I6 WE`, `domino J6 WN`, `domino J5 SE` and `quit` at once, and closes without reading. In a new game for two, all four ran, 30 times of 30. In a game for three, only two ran, 30 times of 30, and red was cut off in its turn, so the others were left waiting on its clock. A client that closes only its sending side loses nothing. Should every line that has arrived be run?
