VIEWPOINTS at a tripod height of 2

In view: Horn (7, 1) + Dome (7, 5)
  Meadow (0, 3)
  Notch (4, 3)

In view: Dome (7, 5)
  Under the wall (3, 1)

In view: Horn (7, 1)
  Cave (3, 0)

No summit in view
  Car park (0, 6), unknown for Horn (7, 1) and Dome (7, 5)

OBSTRUCTIONS

From Car park (0, 6)
  Horn (7, 1): unknown
    elevation missing at (3, 5)
  Dome (7, 5): unknown
    elevation missing at (3, 5)

From Under the wall (3, 1)
  Horn (7, 1): blocked, needs camera height 5 (3 extra)
    ridge at (4, 1), elevation 138: 3 extra

From Cave (3, 0)
  Dome (7, 5): blocked, needs camera height 6 (4 extra)
    ridge at (3.8, 1), elevation 133.6: 4 extra
