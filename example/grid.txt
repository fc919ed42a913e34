# Elevations in meters. A wall runs down column 4, with a notch at row 3.
100 102 106 118 135 120 130 160 150
100 101 104 116 138 122 140 190 160
 99 100 103 112 130 118 132 160 150
 98  99 101 105 110 112 120 130 128
 98  99 102 110 128 116 126 150 146
 97  98 103   ? 134 120 138 175 155
 97  98 104 116 132 118 128 150 144
