0 game Diop - Ndiaye
1 lift 32
2 place 28
3 lift 18
4 place 23
10 lift 37
11 place 32
12 lift 23
13 place 29
23 lift 34
24 place 23
25 lift 29
26 lift 17
27 place 22
28 lift 28
29 place 17
30 lift 22
35 lift 19
36 place 26
37 lift 23
38 lift 32
39 lift 31
90 result 0-2
