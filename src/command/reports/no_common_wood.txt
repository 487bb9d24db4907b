Saw the log at full length, for 3 boards worth 11.34.

Directions compared at full length
degrees  boards  value
      0       3  11.34
     90       0   0.00

== 0 to 4000 mm: 3 boards worth 11.34 ==
Its sections have 0.0 sq cm of wood in common.
Saw it as it was measured, with level cuts.

Blade positions, in mm above the axis
cut  top face  bottom face  frees slab
  1        31           28
  2         3            0           1
  3       -50          -53           2

Boards, with their edges in mm to the right of the axis
board  slab  thickness  width  length  from    to  left  right  value
    1     1         25     75    1800  2100  4000   -60     15   1.62
    2     1         25     75    1800  2100  4000    18     93   1.62
    3     2         50    150    1800     0  1900   -75     75   8.10

End view after turning, with the common wood dotted
      +---------------------------+----------------------------+
      |                           |                            |
      |             1             |             2              |
      |                           |                            |
      |                           |                            |
+-----+---------------------------+----------------------+-----+
|                                                        |
|                                                        |
|                                                        |
|                                                        |
|                           3                            |
|                                                        |
|                                                        |
|                                                        |
|                                                        |
+--------------------------------------------------------+
