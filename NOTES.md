# Notes

## Open questions about the spec
None.

## Rules that must always hold
1. A domino falls at most once, and only when it's pushed or a neighbor strikes it.
2. A wave runs faster downhill and slower uphill, and it runs on until its line ends or it meets another wave. Two that meet head on stop each other.
3. Waves that arrive on the same tick are treated alike, whoever placed or pushed first.
4. An oasis goes to the owner of the first domino to reach it, and an exact tie is shared.
5. Nobody learns my push until everyone has chosen.
6. Nobody builds out of turn or apart from the field, and nobody takes away a domino that I stood.
7. A player who drops out or goes silent can't hold up my game for good.
8. The map tells me whose domino has each end that it draws.
9. Nobody else's joining or leaving costs me my seat or my connection.

## Other rules that a player would notice
The game's own rules are in src/rules.txt, which README.md links to.
- An oasis goes by the domino that falls into it. Who pushed, and who built the rest of the line, don't count.
- A player may push any domino, of any color, and names the end that it falls toward.
- Two waves that enter one domino by different ends on the same tick stop each other, whichever ends those are. So do two pushes of one domino in different directions.
- A crossing is two dominoes, one over the other. Each has its own owner, and falls at most once.
- A tie at an oasis is shared equally among the tied colors, however many dominoes each has in the tie.
- The map is 15 by 11, with seven oases. Each is off the edge, at least five steps from the hub, and at least four from the others.
- Nothing stands in an oasis, and a wave ends there. An end may point at nothing, or off the map.
- The hub is nobody's. It has four ends, and can be pushed like any fork.
- At a crossing, the side in a push says which of its two dominoes is meant. Neither can become a fork.
- On every map, a crossing's first letter is the domino that runs east and west, and its second the one that runs north and south. Each is in lower case if its own domino fell. Which is on top doesn't show.
- Pushes of one domino in the same direction count as one.
- A game begins when its last seat is taken. Seats fill, and turns go, in the order red, blue, green, yellow.
- A player who leaves or disconnects can't return to a game that has begun. Their turns are skipped, but their dominoes, and a push that they had chosen, stay and can still win. A game ends unscored when its last player leaves.
- Each turn has one clock, however many pieces are stood in it, and all the pushes share one. Nothing restarts a clock, and the server looks at them once a second.
- A player whose time is up loses the rest of that turn, or their push, and keeps their seat.
- Players with equal water share the win. If no oasis is reached, nobody wins.
- A command that's typed during a collapse runs after it. A shutdown plays the rest of a collapse at once, and loses the games that aren't over. It stops the clocks, and a player whom it cuts off doesn't count as leaving.
- Commands ignore case. A refused one gets a line that begins with `error:`, and the connection stays open. A line can have up to 256 bytes.
- `games` lists the newest 50 games that need players. If there are more, it ends with a line such as `Older games not shown: 3.` Anyone who can connect may join a game by its number, listed or not.
- A client is disconnected after 30 minutes outside a game without sending a line. Time in a seat, or watching a collapse, doesn't count.
- Until a game begins, a player with 64 KB of unsent news of others joining and leaving skips all but the newest, so the last count that they're told is the true one. Replies to their own commands, and everything from the join that begins the game, are never left out, and stay in order.
- A client is disconnected when it's 64 KB behind in anything else, or when its socket stays full for a minute. A full socket is excused once it has been sent news of others joining or leaving. Its commands then run once a minute, and their replies count toward the 64 KB.
- Clients aren't limited by address, since friends often share one.
