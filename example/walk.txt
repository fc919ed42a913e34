WALK of length 307 at a tripod height of 2, reaching 5

Horn (7, 1)
  0, Car park (0, 6): unknown
  30-244, (0, 5) to (4, 2): in view
  277, Under the wall (3, 1): in reach with camera height 5
  307, Cave (3, 0): in view

Dome (7, 5)
  0-60, Car park (0, 6) to (0, 4): unknown
  90-277, Meadow (0, 3) to Under the wall (3, 1): in view
  307, Cave (3, 0): hidden, easiest at Cave (3, 0) with camera height 6

Best: 90-244, Meadow (0, 3) to (4, 2): Horn (7, 1) + Dome (7, 5)
