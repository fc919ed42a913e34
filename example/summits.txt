# column row name
7 1 Horn
7 5 Dome
