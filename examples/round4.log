14:00:00 game Diop - Ndiaye
14:00:03 lift 32
14:00:04 place 28
14:00:15 lift 19
14:00:15.7 place 23
14:00:18 lift 28
14:00:19 place 19
14:00:20 lift 23
14:05:00 result 1-1
# The players try a move afterward.
14:05:10 lift 14
14:05:11 place 23
# An adjourned game, in which the king has two routes, and the wrong result is entered.
15:00:00 game Ba - Gueye
15:00:00 position B:WK46:B18,37
15:00:02 lift 18
15:00:03 place 23
15:00:10 lift 46
15:00:12 place 5
15:00:13 lift 37
15:00:14 lift 23
15:01:00 result 0-2
