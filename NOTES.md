# Notes

## Open questions about the spec
- **Whose is an oasis?** "The first domino to reach it" is read as the domino that falls into it. Who pushed, and who built the rest of the line, don't count.
- **What may be pushed?** Any domino, of any color. The player also names the end that it falls toward.
- **What is "head on" at a bend or a fork?** Two waves that enter one domino by different ends on the same tick stop each other, whichever ends those are. So do two pushes of one domino in different directions.
- **Is a crossing one domino?** It's two, one over the other. Each has its own owner, and falls at most once.
- **How is a tie shared?** Equally among the tied colors, however many dominoes each has in the tie.

## Rules that must always hold
1. A domino falls at most once, and only when it's pushed or a neighbor strikes it.
2. A wave runs faster downhill and slower uphill, and it runs on until its line ends or it meets another wave. Two that meet head on stop each other.
3. Waves that arrive on the same tick are treated alike, whoever placed or pushed first.
4. An oasis goes to the owner of the first domino to reach it, and an exact tie is shared.
5. Nobody learns my push until everyone has chosen.
6. Nobody builds out of turn or apart from the field, and nobody takes away a domino that I stood.
7. A player who drops out or goes silent can't hold up my game for good.
