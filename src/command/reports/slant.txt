Saw the log at full length, for 1 board worth 6.00.
Cut in two at 0.1 mm, it would be worth 5.99.

Directions compared at full length
degrees  boards  value
      0       0   0.00
     15       0   0.00
     30       0   0.00
     45       1   6.00
     60       0   0.00
     75       0   0.00
     90       0   0.00
    105       0   0.00
    120       0   0.00
    135       0   0.00
    150       0   0.00
    165       0   0.00

== 0 to 3000 mm: 1 board worth 6.00 ==
Its sections have 32.0 sq cm of wood in common.
Turn it 45 degrees clockwise, and saw with level cuts.

Blade positions, in mm above the axis
cut  top face  bottom face  frees slab
  1      29.6         26.6
  2       1.6         -1.4           1

Boards, with their edges in mm to the right of the axis
board  slab  thickness  width  length  left  right  value
    1     1         25    110    3000   1.5  111.5   6.00

End view after turning, with the common wood dotted
 +----------------------------------------------------------+
 |                                                          |
 |                                                          |
 |                                                          |
 |                            1                             |
 |                                                          |
 |                                                          |
 |                                                          |
 +----------------------------------------------------------+
