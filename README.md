# Dominoes Across the Dunes

Two to four players extend one branching field of dominoes across a seeded desert. Then each secretly pushes one domino, and the server plays the collapse tick by tick. Each oasis goes to the owner of the first domino to fall into it.

## Running it

    stet build
    tmp/main --listen 127.0.0.1:9000

Players connect with any line-by-line client, such as `nc 127.0.0.1 9000`. The server holds many games at once, in memory. `--tick` sets the pace of a collapse (250ms), and `--move-time` is how long a player has for a turn or a push (5m).

## Playing

Type `rules` for [the rules](src/rules.txt), and `help` for the commands. Here's a game for two, with one turn each, on map 3:

| Red types | Blue types | |
|-|-|-|
| `new 2 1 3` | | |
| | `join 1` | The field starts as a hub in H6. |
| `domino I6 WE` | | A piece is a cell, and the sides that its ends point to. |
| `domino J6 WN` | | |
| `domino J5 SE` | | That's three pieces, so the turn ends. |
| | `domino K5 WN` | This points into the oasis at K4. |
| | `fork J5 SEN` | Red's domino gets a third end, and stays red. |
| | `domino J4 SE` | A second way in, with a gentler slope. |
| `push H6 E` | `push I6 E` | Neither sees the other's push. |

Digits are the height of the sand, and `(2)` is an oasis. Before the pushes, the middle of the map looks like this:

```text
     H    I    J    K    L

 4   1    2   B3-- (2)   3
               |    ,
 5   1    2   R3---B1    2
     ,         |
 6 -*.---R1---R2    2    3
     '
```

Red did most of the building, but the last domino is what counts:

```text
tick 0: hub H6 falls E, red I6 falls E
tick 5: red J6 falls N
tick 10: red J5 falls NE
tick 11: blue K5 falls N
tick 13: blue J4 falls E
tick 15: blue WINS the oasis at K4
```

A full game, such as `new 2`, has six turns each on a random map.

## What's proved

- A domino falls at most once, and only when it's pushed or a neighbor lands on one of its ends. Every push and every such blow counts, unless the domino has already been hit.
- A fall is faster downhill and slower uphill. A struck domino falls toward its other ends, and one that's hit two ways on one tick passes nothing on.
- The collapse depends only on the map, the field's shape and which pushes were made. Owners, and the order of building and pushing, can't change it.
- An oasis that a player's domino reaches goes to exactly those whose dominoes reach it first. Each gets one equal share, and the shares add up to 12.
- Only the color whose turn it is can build or pass. A new domino is that color's and touches the field, and no domino is removed, changes hands or loses an end. A refused piece changes nothing.
- A push can't replace one that's been chosen, or end the game while another seated player has yet to choose. A game gives out its pushes only once it's over.

## What's only tested

- Which cells are neighbors, and the exact times of falls. The proofs take these from the code. A separate model checks them, along with each player's total, on 200 random fields.
- That a collapse comes to an end, and who wins the game.
- Making maps, accepting legal moves and refusing the other illegal ones, the order of turns, and going on without a player who has left or run out of time.
- All of the server: reading commands, matching clients to colors, drawing the map, reporting the collapse, and that nothing sent to a player depends on another's secret push.

Overflows and indexes that aren't proved safe are checked at run time. If such a check fails during a command, the command is undone and only that client is disconnected.
