# Dominoes Across the Dunes

This is a server for a game that two to four people play by typing commands. They take turns adding to one branching field of dominoes on a desert map. Then each secretly pushes one domino, and the server plays the collapse tick by tick. Each oasis goes to the owner of the first domino to fall into it, and whoever gets the most water from the oases wins.

## Starting the server

Run these two commands in the project's folder:

    stet build
    tmp/main --listen 127.0.0.1:9000

The server holds many games at once, in memory, until you stop it with Ctrl-C. It has three more options:

- `--tick` is how long each tick of a collapse is shown. The default is `250ms`.
- `--move-time` is how long a player has for a turn or a push. The default is `5m`.
- `--max-games` is how many games the server holds, whether they're waiting or have begun. The default is `10000`. At that limit it refuses `new`, and all else works as usual.

## Playing a game

Each player connects with a line-by-line client. To try a game by yourself, run this in two more terminals:

    nc 127.0.0.1 9000

Type `rules` to read [the rules](src/rules.txt), and `help` to list the commands. Then type these lines from top to bottom, on a server that has just started. One terminal plays red, and the other plays blue.

| Red types | Blue types | What happens |
|-|-|-|
| `new 2 1 3` | | Red opens game 1, for two players with one turn each, on map 3. |
| | `join 1` | The game begins. The field is just a hub in cell H6. |
| `domino I6 WE` | | Red stands a domino in I6, with ends that point west and east. |
| `domino J6 WN` | | This one bends the line north. |
| `domino J5 SE` | | That's three pieces, so the turn ends. |
| | `domino K5 WN` | This points into the oasis at K4. |
| | `fork J5 SEN` | Red's domino gets a third end, and stays red. |
| | `domino J4 SE` | This is a second way in, with a gentler slope. |
| `push H6 E` | | Red chooses to push the hub east. Blue isn't told which push it is. |
| | `push I6 E` | Both have chosen, so the collapse begins. |

Before the pushes, the middle of the map looks like this. A digit is the height of the sand, a letter is a domino's color, `*` is the hub and `(2)` is an oasis.

```text
     H    I    J    K    L

 4   1    2   B3-- (2)   3
               |    ,
 5   1    2   R3---B1    2
     ,         |
 6 -*.---R1---R2    2    3
     '
```

Red built most of the way, but blue wins, since the last domino is what counts:

```text
tick 0: hub H6 falls E, red I6 falls E
tick 5: red J6 falls N
tick 10: red J5 falls NE
tick 11: blue K5 falls N
tick 13: blue J4 falls E
tick 15: blue WINS the oasis at K4
```

A crossing is drawn with two letters, as in `-R1B-`. The first runs east and west, and the second north and south.

For a full game, type just `new 2`, which gives six turns each on a random map. The other player can find its number with `games`.

## Taking a piece back

If you mistype a piece, `undo` takes it off the field, and you have one more to stand. Another `undo` takes back the piece before it. You may take back three in each turn, and your clock runs on.

A third piece still ends your turn at once. When a turn has ended, for any reason, its pieces are final.

## Coming back

`new` and `join` give you a line such as `If you're cut off, come back with: rejoin 1 KEY`. Keep it to yourself. If your connection drops once the game has begun, connect again and type that command. You keep your seat, the rest of your turn and a push that you've chosen. It works even if your old connection still looks open.

Your clock runs while you're away. If it runs out, you lapse: until you return, your turns are skipped and your push isn't awaited. A game ends unscored once everyone has left or lapsed.

If the game was scored without you, the same command shows its ending. The server keeps the last 100, until it shuts down. `leave` and `quit` give up your seat and its key, and so does disconnecting before the game begins.

## Closing, and reading slowly

You can close without waiting for replies: every whole line that has arrived runs first. **A reset can still lose lines.** Your system sends one if you close with output unread, or if output reaches it after you've closed, and it then drops any lines that it hasn't delivered. A server on Linux runs all that had arrived, but other systems may discard what the server hadn't yet read. To be sure of a move, wait for its reply.

However much news of others coming and going waits for you, and even if you read none of it, each of your lines runs within 5 seconds of arriving. Only a collapse holds one back for longer. The replies wait in order, and you're disconnected if they pile up to 64 KB.

## Limits

- A flood of comings and goings can make a slow reader hear of their turn late.
- Anyone may take a waiting game's seat, and then leave it.
- Only the last 100 endings are kept, however quickly games are scored.
- Waiting games don't expire, so a stranger can use up the games or the connections.
- When every connection is taken, the server drops a client that has sent nothing, with `error: the server is full`, to admit a new one. A client usually has 5 seconds to send something first. If there's nobody to drop, the new client gets that error, even if it's a returning player.
- Once three quarters of the connections are taken, one Internet address is held to half of them.
- `--max-games` counts games, and not their size. An empty one takes about 2 KB, and one with 150 pieces about 30 KB. So 10,000 of the larger ones wouldn't fit in 256 MB, and a small server needs a lower limit.

## What's proved

`stet prove` shows that these rules hold for every input. They're about the game's logic, and stop short of the network.

**The collapse and the score**
- A domino falls at most once, and only when it's pushed or struck. Every push counts, and every collapse ends.
- A fall is faster downhill and slower uphill. A domino that's hit two ways on one tick passes nothing on.
- Who owns a domino, and who built or pushed first, can't change the collapse.
- A map has seven oases, each at least five steps from the hub.
- An oasis goes in equal shares to just those who reach it first. The winners are those with the most water, if they have any.

**A game**
- Turns go in order. Only the color whose turn it is can build, and only with a piece that fits.
- A turn adds at most three pieces, and they're final once it ends.
- `undo` leaves the field exactly as it was before the piece.
- Each color pushes at most once, and nothing changes that push.
- Until the game is over, its map, its status and its answers to moves are the same whichever pushes were chosen.
- Being cut off or returning changes nobody's turn, pieces or push.

**The server's games**
- There are never more games than the limit, and none is ended to make room.
- A move changes no game but the player's own.
- Each turn has one clock, and the pushes share one. Nothing restarts or stops a clock, and nobody is timed out early.
- `rejoin` only seats a client that gives that seat's key.

The proofs cover calls that don't panic. An overflow, an index or a lookup that isn't proved safe is checked as the server runs. If such a check fails during a command, the command is undone and only that client is disconnected.

## What's only tested

`stet test --scripts` tries these on examples and on random games.

- A typed line becomes the right move for the right player, and everyone is sent the right text. A referee that's written from the rules checks this in 105 random games.
- Each fall takes the exact time that the rules give. A separate model checks this on 200 random fields.
- Maps are made and drawn as described.
- The server acts when a clock runs out, and nothing else makes a player lapse.
- Nothing that the whole server sends gives away a push, or another player's key.
- Keys are fresh, work until they're given up, and show the kept endings. A color has at most one connection.
- Others' coming and going costs nobody a seat or a connection.
- The lines that arrive before a close all run, and a slow reader's lines run within 5 seconds.
- The options, the limits on lines and silence, the pace of a collapse and shutting down all work as described.
- The built server plays the largest games, and holds 10,000 empty ones.

Nothing checks how long a reply takes. For a push, that varies by a few microseconds with the cell that's named.
