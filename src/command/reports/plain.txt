Saw the log at full length, for 3 boards worth 14.00.
Cut in two at 0.1 mm, it would be worth 13.96.

Directions compared at full length
degrees  boards  value
      0       3  14.00
     90       4   8.00

== 0 to 2000 mm: 3 boards worth 14.00 ==
Its sections have 88.0 sq cm of wood in common.
Saw it as it was measured, with level cuts.

Blade positions, in mm above the axis
cut  top face  bottom face  frees slab
  1      82.3         79.1
  2      54.1         50.9           1
  3       0.9         -2.3           2

Boards, with their edges in mm to the right of the axis
board  slab  thickness  width  length  left  right  value
    1     1         25     50    2000   3.4   53.4   2.00
    2     1         25     50    2000  56.6  106.6   2.00
    3     2         50    100    2000     5    105  10.00

End view after turning, with the common wood dotted
  +----------------------------+-----------------------------+
 .|                            |                             |.
 .|                            |                             |.
 .|                            |                             |.
 .|             1              |              2              |.
 .|                            |                             |.
 .|                            |                             |.
 .|                            |                             |.
 .++---------------------------+----------------------------++.
 ..|                                                        |..
 ..|                                                        |..
 ..|                                                        |..
 ..|                                                        |..
 ..|                                                        |..
 ..|                                                        |..
 ..|                           3                            |..
 ..|                                                        |..
 ..|                                                        |..
 ..|                                                        |..
 ..|                                                        |..
 ..|                                                        |..
 ..|                                                        |..
 ..|                                                        |..
   +--------------------------------------------------------+
