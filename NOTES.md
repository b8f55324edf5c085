# Notes

## Open questions about the spec
Is a default of 10,000 games right for a server with 256 MB? That many empty games take 23 MB, but a stranger who also stands 149 pieces in each uses up the memory at about 6,300. Until the owner says otherwise, the default stays, and README.md says how to size it.

## Rules that must always hold
1. A domino falls at most once, and only when it's pushed or a neighbor strikes it.
2. A wave runs faster downhill and slower uphill, and it runs on until its line ends or it meets another wave. Two that meet head on stop each other.
3. Waves that arrive on the same tick are treated alike, whoever placed or pushed first.
4. An oasis goes to the owner of the first domino to reach it, and an exact tie is shared.
5. Nobody learns my push until everyone who's awaited has chosen.
6. Nobody builds out of turn or apart from the field, and nobody else takes away a domino that I stood. Once a turn has ended, for any reason, its pieces are final.
7. A player who drops out or goes silent can't hold up my game for good.
8. The map tells me whose domino has each end that it draws.
9. Nobody else's joining or leaving costs me my seat or my connection.
10. Only my key gets my seat, nobody else is ever sent it, and at most one connection moves for my color at a time.
11. Being cut off and returning gains me no time, piece or second push, and tells me nobody's push early.
12. However often another player goes and returns, they can't hold up my game for good, or cost me my seat or my connection.
13. A piece that I took back plays no part in the collapse.
14. Taking back gains nobody time, or more than three pieces from one turn.
15. The server never holds more games than its limit, and reaching it costs nobody a seat, a connection or a move.
16. Nobody's coming and going loses a line of mine, or holds it back over 5 seconds.

## Other rules that a player would notice
The game's own rules are in src/rules.txt, which README.md links to.
- An oasis goes by the domino that falls into it. Who pushed, and who built the rest of the line, don't count.
- A player may push any domino, of any color, and names the end that it falls toward.
- Two waves that enter one domino by different ends on the same tick stop each other, whichever ends those are. So do two pushes of one domino in different directions.
- A crossing is two dominoes, one over the other. Each has its own owner, and falls at most once.
- A tie at an oasis is shared equally among the tied colors, however many dominoes each has in the tie.
- The map is 15 by 11, with seven oases. Each is off the edge, at least five steps from the hub, and at least four from the others.
- Nothing stands in an oasis, and a wave ends there. An end may point at nothing, or off the map.
- The hub is nobody's. It has four ends, and can be pushed like any fork.
- At a crossing, the side in a push says which of its two dominoes is meant. Neither can become a fork.
- On every map, a crossing's first letter is the domino that runs east and west, and its second the one that runs north and south. Each is in lower case if its own domino fell. Which is on top doesn't show.
- Pushes of one domino in the same direction count as one.
- A game begins when its last seat is taken. Seats fill, and turns go, in the order red, blue, green, yellow.
- `undo` leaves the field as it was before the piece. Taking back a fork that replaced a domino brings that domino back, with its owner and its two ends. Taking back a crossing leaves the domino under it.
- After an `undo`, the game's players hear a line such as `red takes back the fork at I6.`, which names the piece as its command did, and then the status, with no map.
- A refused `undo` doesn't count toward a turn's three, and nobody else hears of it. It gets the first of these that applies: its usage if more words follow, whatever `pass` would be refused with, `error: you have no piece to take back`, and `error: you've already taken back three pieces this turn`.
- A player who returns or takes over their seat within their turn can still take back what they stood in it. What they had already taken back still counts toward the three.
- Each `new` or `join` gives a fresh key of 20 unpredictable lower-case letters and digits. `leave`, `quit`, and disconnecting before the game begins give up the seat and void the key. Using a key doesn't change it.
- A player who gives up their seat can't return to a game that has begun. Their turns are skipped, but their dominoes, and a push that they had chosen, stay and can still win.
- Once a game has begun, a player whose connection ends in any other way is away, and keeps their seat, remaining pieces and chosen push. The others hear `red is cut off.` and the status. `map` lists those who are away, lapsed or not, in seat order, before its last line.
- `rejoin GAME KEY` answers `Welcome back.` and what `map` gives. A player who's awaited is also told the seconds left, rounded down and never negative. The others hear `red is back.` and the status. A chosen push isn't shown, and can't be changed.
- `rejoin` also takes over a connected seat, even before the game begins. The old connection is told so, and stays open outside any game. The others hear nothing.
- A seated client's `rejoin` gets `error: you're already in a game`. Otherwise a wrong or void key of any length, or a GAME that's unknown or isn't a number, gets `error: no seat has that key`. Without just those two words, it gets its usage, as other commands do.
- The keys of those who still had a seat when a game was scored, lapsed or not, answer `Game 1 is over.` and the whole ending without pauses, as often as they're asked. That seats nobody. It holds from the moment of scoring, even while the others watch the collapse, and a `quit` after that voids nothing. The 100 most recently scored games are kept, until a shutdown.
- Each turn has one clock, however many pieces are stood in it, and all the pushes share one. Nothing restarts a clock, and the server looks at them once a second.
- A player whose time is up loses the rest of that turn, or their push, and keeps their seat. One who is away when the server finds that their time is up also lapses: until they return, their turns are skipped at once, and their push isn't awaited. Skipped turns stay lost. Returning ends the lapse, even if they're then cut off again.
- A game ends unscored once everyone has left or lapsed, which voids its keys. But if the time to push runs out, or the last who's awaited leaves while an away player has chosen, it's scored, even with nobody connected.
- A game counts toward `--max-games` from its `new` until it's scored or ends unscored, even with nobody connected. One whose collapse is still being shown doesn't count. At the limit, a `new` that would have worked gets `error: the server has too many games`, and uses no game number. No game is ended to make room.
- Players with equal water share the win. If no oasis is reached, nobody wins.
- A command that's typed during a collapse runs after it. A collapse goes by the clock, so a player who's behind in reading is sent the ticks that have passed without pauses. A shutdown plays the rest of a collapse at once, and loses the games that aren't over. It stops the clocks, and a player whom it cuts off doesn't count as leaving or as away.
- Every whole line that arrives before a client closes runs, in order, even if its reply can't be delivered. Only then is the player cut off. Nothing runs after `quit`, nor does a last line with no newline.
- Commands ignore case. A refused one gets a line that begins with `error:`, and the connection stays open. A line can have up to 256 bytes. A longer one is refused as too long, unless it's a `rejoin` whose key is too long, which is refused as any wrong key is.
- `games` lists the newest 50 games that need players. If there are more, it ends with a line such as `Older games not shown: 3.` Anyone who can connect may join a game by its number, listed or not.
- A client is disconnected after 30 minutes outside a game without sending a line. Time in a seat, or watching a collapse, doesn't count.
- News of others coming and going is news of their joining or leaving before a game begins, or of their being cut off or returning after. A player with 64 KB of it unsent skips all but the newest, so the last status that they're told is the true one. Replies to their own commands, and all other news from the join that begins the game, are never left out, and stay in order.
- A client is disconnected when it's 64 KB behind in anything else, or when its socket stays full for a minute. A full socket is excused once the client has had news of others coming and going, until it quits. Each of its lines then runs within 5 seconds of arriving, even if it reads nothing, and the replies count toward the 64 KB. Any other client's lines wait while its socket is full. A slow reader's clock runs, and one who's disconnected from a game that has begun is away.
- Friends often share an address, so clients are only limited by it once three quarters of the connections are taken. One Internet address is then held to half of them, and the last eighth are kept for addresses that hold few. An address on this machine or a private network has no such limit.
