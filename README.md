# Dominoes Across the Dunes

Two to four players extend one branching field of dominoes across a seeded desert. Then each secretly pushes one domino, and the server plays the collapse tick by tick. Each oasis goes to the owner of the first domino to fall into it.

## Running it

    stet build
    tmp/main --listen 127.0.0.1:9000

Players connect with any line-by-line client, such as `nc 127.0.0.1 9000`. The server holds many games at once, in memory. `--tick` sets the pace of a collapse (250ms), and `--move-time` is how long a player has for a turn or a push (5m). `--max-games` is how many games the server holds (10,000), whether they're waiting or have begun. At that limit it refuses `new`, and all else works as usual.

## Playing

Type `rules` for [the rules](src/rules.txt), and `help` for the commands. Here's a game for two, with one turn each, on map 3:

| Red types | Blue types | |
|-|-|-|
| `new 2 1 3` | | |
| | `join 1` | The field starts as a hub in H6. |
| `domino I6 WE` | | A piece is a cell, and the sides that its ends point to. |
| `domino J6 WN` | | |
| `domino J5 SE` | | That's three pieces, so the turn ends. |
| | `domino K5 WN` | This points into the oasis at K4. |
| | `fork J5 SEN` | Red's domino gets a third end, and stays red. |
| | `domino J4 SE` | A second way in, with a gentler slope. |
| `push H6 E` | `push I6 E` | Neither sees the other's push. |

Digits are the height of the sand, and `(2)` is an oasis. A crossing has two letters, as in `-R1B-`: the first runs east and west, and the second north and south. Before the pushes, the middle of the map looks like this:

```text
     H    I    J    K    L

 4   1    2   B3-- (2)   3
               |    ,
 5   1    2   R3---B1    2
     ,         |
 6 -*.---R1---R2    2    3
     '
```

Red did most of the building, but the last domino is what counts:

```text
tick 0: hub H6 falls E, red I6 falls E
tick 5: red J6 falls N
tick 10: red J5 falls NE
tick 11: blue K5 falls N
tick 13: blue J4 falls E
tick 15: blue WINS the oasis at K4
```

A full game, such as `new 2`, has six turns each on a random map.

## Taking a piece back

If you mistype a piece, `undo` takes it off the field, and you have one more to stand. Another `undo` takes back the piece before it. You may take back three in each turn, and your clock runs on.

A third piece still ends your turn at once. When a turn has ended, for any reason, its pieces are final.

## Coming back

`new` and `join` give you a line such as `If you're cut off, come back with: rejoin 1 KEY`. Keep it to yourself. If your connection drops once the game has begun, connect again and type that command. You keep your seat, the rest of your turn and a push that you've chosen. It works even if your old connection still looks open.

Your clock runs while you're away. If it runs out, you lapse: until you return, your turns are skipped and your push isn't awaited. A game ends unscored once everyone has left or lapsed.

If the game was scored without you, the same command shows its ending. The server keeps the last 100, until it shuts down. `leave` and `quit` give up your seat and its key, and so does disconnecting before the game begins.

## Closing, and reading slowly

You can close without waiting for replies: every whole line that has arrived runs first. **A reset can still lose lines.** Your system sends one if you close with output unread, or if output reaches it after you've closed, and it then drops any lines that it hasn't delivered. A server on Linux runs all that had arrived, but other systems may discard what the server hadn't yet read. To be sure of a move, wait for its reply.

However much news of others coming and going waits for you, and even if you read none of it, each of your lines runs within 5 seconds of arriving. Only a collapse holds one back for longer. The replies wait in order, and you're disconnected if they pile up to 64 KB.

## Limits

- A flood of comings and goings can make a slow reader hear of their turn late.
- Anyone may take a waiting game's seat, and then leave it.
- Only the last 100 endings are kept, however quickly games are scored.
- Waiting games don't expire. A stranger can use up the games, or the connections, and a server with no connection to spare refuses even a returning player.
- Once three quarters of the connections are taken, one Internet address is held to half of them.
- `--max-games` counts games, and not their size. An empty one takes about 2 KB, and one with 150 pieces about 30 KB. So 10,000 of those wouldn't fit in 256 MB, and a small server needs a lower limit.

## What's proved

**The collapse**
- A domino falls at most once, and only when it's pushed or a neighbor lands on one of its ends. Every such blow counts, unless the domino has already been hit. A collapse always ends.
- A fall is faster downhill and slower uphill. A struck domino falls toward its other ends, and one that's hit two ways on one tick passes nothing on.
- The collapse depends only on the map, the field's shape and which pushes were made. Owners, and the order of building and pushing, can't change it.
- A finished game's collapse is that of its own field, and every player's push counts in it.

**The score**
- A map has seven different oases, each at least five steps from the hub.
- An oasis that a player's domino reaches is awarded once, to exactly those whose dominoes reach it first. Each gets one equal share, and the shares add up to 12.
- A color's water is the sum of its shares. The winners are all those who have the most, if they have any.

These two groups stop at the falls, the awards and the list of winners. Putting those together in the text that players read is only tested.

**A game**
- Only the color whose turn it is can build or pass, and it can stand any piece that fits, and no other. A piece stands where it was put, and a new domino is that color's and touches the field. A refused move changes nothing.
- Apart from `undo`, no domino is removed, changes hands or loses an end, whoever moves, leaves or runs out of time. `undo` never removes another player's domino, or a piece from a turn that has ended.
- A player can `undo` when it's their turn, a piece of that turn still stands, and they've taken back fewer than three in it, and at no other time. It takes the latest such piece, and leaves the field exactly as it was before. So that piece plays no part in the collapse.
- Whatever is taken back, a turn adds at most three pieces to the field.
- Turns go in order among the seated players who haven't lapsed, and end with a third piece, a pass, leaving or running out of time. A game never goes back, so each time a clock runs out, the end is nearer.
- When it's time to push, each player can push once, at any end of any domino. Nothing in the game changes or drops that push. The game ends when all the seated players who haven't lapsed have chosen, and no sooner unless the time runs out.
- Being cut off or returning changes nobody's turn, pieces, undos or push. When a turn's time runs out, its player lapses if they're away, and nobody else does. That nothing else makes a player lapse is only tested.

**The secret**
- A game gives out its pushes only once it's over. Until then, the news of a move, a refusal, the map, the status, the welcome back and the game's summary are the same whichever pushes were chosen.

This covers the events and reports that src/secrecy.stet lists. It doesn't cover anything that the lobby or a connection adds to them, or how long a reply takes, which varies by a few microseconds with the cell that's named.

**The lobby**, which seats clients and runs the clocks
- It never holds more games than its limit. Opening a game is refused just when the client already has a seat or the limit is reached, and a refusal changes nothing. No other game is ended or changed to make room.
- A move changes no game but the player's own. Only `undo` takes a domino out of a game that's still going, and never one from a turn that has ended.
- Until it's time to push, a game is never closed while two of its players have neither left nor lapsed.
- Each turn has one clock, and the pushes share one. It starts with the whole move time, and nothing restarts or stops it, not even going and returning, or `undo`. Nobody is timed out before their time is up.
- `rejoin` only seats a client that gives that seat's key, and a refused one changes nothing. That keys are fresh, and are voided when they should be, is only tested.
- A new key is only made for a client who is taking that seat, and giving it adds nothing to anyone else's output. That no other line ever has a key in it is only tested.
- Joining or leaving a game that hasn't begun costs nobody else their seat. For the join that begins the game, that's only tested.
- Sending the news of those joins and leaves, or that a player is cut off or back, never itself marks another client as too far behind. That it doesn't count toward that limit later, and that their connections stay open, is only tested.

The rules of a game are proved for whichever color a move is made for. That it's made for the player who typed it, and is the move that they typed, is only tested. So is that the lobby accepts good moves and keys, and acts when a clock runs out.

## What's only tested

- The exact times of falls, which the proofs take from the code. A separate model checks them, along with each player's total, on 200 random fields.
- The path from a client's line to the text that's sent: reading commands, seating clients, acting on a deadline or a dropped connection, and reporting the collapse and the winners. A referee that's written from the rules predicts all that the players are told in 105 random games for two to four, apart from the opening and the wording of refusals. In 60 of them, players may drop, lapse, return and take over their seats, and in 30 they take pieces back. It borrows the real code that makes and draws the map, and that fits pieces.
- Which error a refused `undo` gets, and that nobody else hears of it.
- That the whole server sends the others the same text whatever a player has pushed, for 18 pushes in a game for four.
- The rest of making maps, and drawing them. Every cell of 20 random maps is looked up by its name, and checked against the legends, including whose domino has each end.
- That a host keeps their connection however late they read of others joining and leaving, misses nothing else, and ends with the true count. A client that piles up replies to its own commands is still disconnected.
- That a color has at most one connection, and which endings are kept.
- That nobody else is sent a key. All that six clients hear as they type at random, on 30 servers, is searched for each key.
- That `--max-games` sets the lobby's limit, and that other commands work as usual at it.
- That the lines which arrive before a close all run, and that a slow reader's lines run within 5 seconds.
- That a player who stops reading keeps their connection while another goes and returns 10,000 times, misses no other news, and ends with the true status.
- The pace of a collapse, races for a seat or with the clock, slow and silent clients, the limits on lines and lists, and shutting down.

## What's checked at run time

Overflows, indexes and lookups that aren't proved safe. The proofs are about the calls in which none of those checks fails. If one fails during a command, the command is undone and only that client is disconnected.
