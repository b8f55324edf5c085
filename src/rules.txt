Everyone extends one field of dominoes, which starts at the hub in H6. In your
turn, stand up to three pieces. Each has ends that point N, E, S or W, and one
of them has to meet an end of a neighbor.
  domino I6 WE  has two ends, straight or bent.
  fork I6 WNS   has three, and splits a wave. It may also replace a domino
                whose two ends it keeps, but then it keeps that color too.
  crossing I6   carries your line over a straight domino, without touching it.
You may take back three pieces in each turn, while your clock runs on.
  undo          takes back your latest piece, so that you can stand another.
A third piece ends your turn at once. When a turn ends, its pieces are final.
After the last turn, everyone secretly picks one domino, of any color.
  push I6 E     topples it toward that one end.
A domino that's struck at one end falls toward its others. That takes 3 ticks
on the level, 2 one step downhill, and 1 down a steeper slope. It takes 5 one
step uphill, and 8 up a steeper slope. Waves that meet head on stop each other,
and a domino that's hit two ways on one tick jams.
An oasis holds 12 water, which goes to the owner of the first domino to fall
into it. An exact tie is shared. The most water wins.
If you're cut off once a game has begun, you keep your seat, pieces and push.
  rejoin 1 KEY  brings you back, with the game and key that you were given.
Your clock runs meanwhile. If it runs out, your turns are skipped and your push
isn't awaited until you return. If the game has been scored, your key shows its
ending. Anyone who has your key can take your seat. Leave and quit give it up.
