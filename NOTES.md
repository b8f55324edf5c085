# Notes

## Rules that must always hold
1. A domino falls at most once, and only when it's pushed or a neighbor strikes it.
2. A wave runs faster downhill and slower uphill, and it runs on until its line ends or it meets another wave. Two that meet head on stop each other.
3. Waves that arrive on the same tick are treated alike, whoever placed or pushed first.
4. An oasis goes to the owner of the first domino to reach it, and an exact tie is shared.
5. Nobody learns my push until everyone who's awaited has chosen, not even by going and returning.
6. Nobody builds out of turn or apart from the field, and nobody else takes away a domino that I stood. Once a turn has ended, for any reason, its pieces are final.
7. A piece that I took back plays no part in the collapse.
8. Nobody gains time, a second push or a fourth piece in a turn, whether by going and returning or by taking pieces back.
9. The map tells me whose domino has each end that it draws.
10. Only my key gets my seat, nobody else is ever sent it, and at most one connection moves for my color at a time.
11. Others may go silent, or join, leave, drop out and return as often as they like. None of that holds up my game for good, costs me my seat or my connection, loses a line of mine, or holds one back over 5 seconds.
12. The server never holds more games than its limit, and reaching it costs nobody a seat, a connection or a move.

## Other rules that a player would notice
These add to SPEC.md, README.md and src/rules.txt.

### The map and the collapse
- The map is 15 by 11. Each oasis is off the edge, and at least four steps from the others.
- Nothing stands in an oasis, and a wave ends there. An end may point at nothing, or off the map.
- The hub is nobody's. It has four ends, and can be pushed like any fork.
- A crossing is two dominoes, each with its own owner, and neither can become a fork. The side in a push says which is meant. A map shows each one's letter in lower case if it fell, and doesn't show which is on top.
- Pushes of one domino count as one if they're in the same direction, and otherwise jam it.
- The colors that tie at an oasis get equal shares, however many dominoes each has in the tie.
- Players with equal water share the win. If no oasis is reached, nobody wins.
- A collapse goes by the clock, so a player who's behind in reading is sent the ticks that have passed without pauses.

### Seats and clocks
- `games` lists the newest 50 games that need players. If there are more, it ends with a line such as `Older games not shown: 3.` A game can be joined by its number, listed or not.
- A game begins when its last seat is taken. Seats fill, and turns go, in the order red, blue, green, yellow.
- A player who gives up their seat can't return to a game that has begun. Their turns are skipped, but their dominoes, and a push that they had chosen, stay and can still win.
- The server looks at the clocks once a second. A player whose time is up loses the rest of that turn, or their push, and keeps their seat. They lapse only if they're away at that look. Skipped turns stay lost, and returning ends the lapse, even if they're then cut off again.
- A game that ends unscored voids its keys. But if the time to push runs out, or the last who's awaited leaves while an away player has chosen, the game is scored, even with nobody connected.
- A game counts toward `--max-games` from its `new` until it's scored or ends unscored, even with nobody connected. One whose collapse is still being shown doesn't count. At the limit, a `new` that would have worked gets `error: the server has too many games`, and uses no game number.

### Taking a piece back
- After an `undo`, the game's players hear a line such as `red takes back the fork at I6.`, which names the piece as its command did, and then the status, with no map.
- A refused `undo` doesn't count toward a turn's three, and nobody else hears of it. It gets the first of these that applies: its usage if more words follow, whatever `pass` would be refused with, `error: you have no piece to take back`, and `error: you've already taken back three pieces this turn`.
- A player who returns or takes over their seat within their turn can still take back what they stood in it. What they had already taken back still counts toward the three.

### Coming back
- Each `new` or `join` gives a fresh key of 20 unpredictable lower-case letters and digits. Using a key doesn't change it.
- A player whose connection ends is away, if the game has begun and they haven't given up their seat. The others hear `red is cut off.` and the status. `map` lists those who are away, lapsed or not, in seat order, before its last line.
- `rejoin GAME KEY` answers `Welcome back.` and what `map` gives, which doesn't show a chosen push. A player who's awaited is also told the seconds left, rounded down and never negative. The others hear `red is back.` and the status.
- A seat that's still connected can be taken over even before the game begins. The old connection is told so, and stays open outside any game. The others hear nothing.
- A seated client's `rejoin` gets `error: you're already in a game`. Otherwise a wrong or void key of any length, or a GAME that's unknown or isn't a number, gets `error: no seat has that key`. Without just those two words, it gets its usage.
- The keys of those who still had a seat when a game was scored, lapsed or not, answer `Game 1 is over.` and the whole ending without pauses, as often as they're asked. That seats nobody. It holds from the moment of scoring, even while the others watch the collapse, and a `quit` after that voids nothing.

### Lines and connections
- Commands ignore case. A refused one gets a line that begins with `error:`, and the connection stays open.
- A line can have up to 256 bytes. A longer one is refused as too long, unless it's a `rejoin` whose key is too long, which is refused as any wrong key is.
- A client's lines run in order, and one that's typed during a collapse runs after it. A player who closes is only cut off once their lines have run. Nothing runs after `quit`, nor does a last line with no newline.
- A client is disconnected after 30 minutes outside a game without sending a line. Time in a seat, or watching a collapse, doesn't count.
- News of others coming and going is news of their joining or leaving before a game begins, or of their being cut off or returning after. A player with 64 KB of it unsent skips all but the newest, so the last status that they're told is the true one. Replies to their own commands, and all other news from the join that begins the game, are never left out, and stay in order.
- A client is disconnected when it's 64 KB behind in anything else, or when its socket stays full for a minute. Its lines wait while its socket is full. But once a client has had news of others coming and going, a full socket is excused until it quits, and its lines run meanwhile.
- A shutdown plays the rest of a collapse at once, and loses the games that aren't over. It stops the clocks, and a player whom it cuts off doesn't count as leaving or as away.
- The last eighth of the connections are kept for addresses that hold few. An address on this machine or a private network has no limit of its own.
