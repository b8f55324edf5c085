# Reviews

## 2027-01-07, of 7fdf455
**No bug found.**

### What I tried
All of it was against the built server, over real sockets.
- 300 random games for two to four, of up to 50 turns and 145 dominoes, against a model of my own. They had takeovers, 16,700 undos and 25 shared oases. Each piece's fit, undo, fall, award and score agreed, as did the letters on each final map.
- `undo` of a fork over another's domino, after returning, after the clock ran out, and between two turns in a row.
- Odd lines: upper case, tabs, CR LF, bad UTF-8, 256 and 257 bytes, 5 MB, the largest seed, and a line cut short. Commands followed at once by a close or a reset. Extreme options.
- 14,000 waiting hosts, 150,000 games with nobody connected, and floods of commands, which delayed others by 4 ms at most. Shutdowns with those hosts, and during a collapse.
- Timing, which README.md names as a gap: `push O11 N` takes 4 microseconds longer than `push A1 N`. I saw no way for an opponent to use that.

### For the owner to decide
Each follows from a rule in NOTES.md, but could hurt a player. The worst is first.
1. **A stranger can fill the memory with empty games faster than they end.** You chose to have no limit on these, since they end by themselves. They do, but only after a move time. One script repeated `new 2 50 1`, a `join` from a second connection that then dropped, and `leave`. That took about 5 MB a second, so the default 5 minutes would allow some 1.4 GB. With `STET_MEMORY=256M` the server was full in 40 seconds. While it's full, every new connection is reset with no message, and the log shows a panic, so nobody can `rejoin`. With 64M, I also saw a player in another game disconnected as they sent its last push, which was lost. That's at odds with must-hold rule 9. The server recovered once the empty games ran out. Is no limit still what you want?
2. **An opponent can use up most of a slow reader's turn.** Red went and returned for 20 seconds, and then passed. Blue, reading steadily at 10 KB a second, learned of its turn 44 seconds into its 300. At 2 KB a second it was 230 seconds. A stranger who joins and leaves does the same to a host's first turn (29 and 176 seconds). Nobody was disconnected, and a fast reader had no delay. Should there be a limit on how often a client can go and return?
3. **A stranger can spoil any waiting game.** After a host's `new 2`, a stranger's `join` and `leave` begin the game with the host alone in it. The friend whom it was meant for gets `error: that game has already begun`. Should a host be able to keep a seat for someone?
4. **A stranger can wipe the kept endings.** Two connections scored 100 one-turn games in 0.04 seconds. A player who had just missed their ending then got `error: no seat has that key`. Should an ending be kept for a minimum time as well?

### What's called proved
In a scratch copy, each of these slips left every claim proved, and was caught by a test. README.md now calls those parts only tested.
- `undo` is made for whoever's turn it is, so that blue can take back red's piece.
- A `pass` makes another player lapse if they're away.
- News of others coming and going counts toward the 64 KB at which a client is disconnected.
