Cut the log in two, for 4 boards worth 239.72.
The blade takes from 2996.9 to 2999.9 mm along it.
At full length, the log would be worth 60.00.

Directions compared at full length
degrees  boards  value
      0       1  60.00
     90       1  60.00

== 0 to 2996.9 mm: 4 boards worth 239.72 ==
Its sections have 106.1 sq cm of wood in common.
Saw it as it was measured, with level cuts.

Blade positions, in mm above the axis
cut  top face  bottom face  frees slab
  1       106          103
  2        53           50           1
  3         0           -3           2

Boards, with their edges in mm to the right of the axis
board  slab  thickness  width  length  left  right  value
    1     1         50     50  2996.9     0     50  59.93
    2     1         50     50  2996.9    53    103  59.93
    3     2         50     50  2996.9     0     50  59.93
    4     2         50     50  2996.9    53    103  59.93

End view after turning, with the common wood dotted
+------------------------------+------------------------------+
|                              |                              |
|                              |                              |
|                              |                              |
|                              |                              |
|                              |                              |
|                              |                              |
|                              |                              |
|              1               |              2               |
|                              |                              |
|                              |                              |
|                              |                              |
|                              |                              |
|                              |                              |
|                              |                              |
|                              |                              |
+------------------------------+------------------------------+
|                              |                              |
|                              |                              |
|                              |                              |
|                              |                              |
|                              |                              |
|                              |                              |
|              3               |              4               |
|                              |                              |
|                              |                              |
|                              |                              |
|                              |                              |
|                              |                              |
|                              |                              |
|                              |                              |
+------------------------------+------------------------------+

== 2999.9 to 3000 mm: 0 boards worth 0.00 ==
This piece is an offcut.
