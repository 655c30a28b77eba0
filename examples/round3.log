# Board 4. White slides the first move and leaves a captured piece lying, Black straightens a
# piece, and White has to take back a move that passed over a capture.
14:00:00.0 game Diop - Ndiaye
14:00:03.1 lift 32
14:00:03.4 place 27
14:00:03.5 lift 27
14:00:04.0 place 28
14:00:09.2 lift 18
14:00:09.6 place 18
14:00:15.0 lift 19
14:00:15.7 place 23
14:00:18.3 lift 28
14:00:19.0 place 19
14:00:21.5 lift 14
14:00:21.8 lift 23
14:00:22.4 place 23
14:00:23.1 lift 19
14:00:41.0 lift 33
14:00:41.6 place 28
14:00:50.2 lift 28
14:00:50.9 lift 23
14:00:51.5 place 32
14:01:20.0 lift 31
14:01:20.6 place 26
14:01:48.0 lift 26
14:01:48.7 place 31
14:01:55.1 lift 37
14:01:55.8 place 28
14:01:56.3 lift 32
