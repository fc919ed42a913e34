# column row name
0 6 Car park
0 3 Meadow
4 3 Notch
3 1 Under the wall
3 0 Cave
