# Dominoes Across the Dunes

A game for two to four players, served over TCP to any line-by-line client.
