# A bowed and tapering log. Each line is a position along it, and then the corners x,y of the
# outline there, all in millimeters.
0: 162,-18 140,80 63,144 -30,157 -118,135 -191,75 -222,-18 -195,-113 -123,-180 -30,-199 58,-171 126,-108
800: 192,22 158,113 78,166 -13,174 -97,144 -157,76 -177,-15 -147,-106 -71,-165 22,-170 102,-133 165,-69
1600: 202,52 160,135 81,182 -9,183 -85,140 -134,69 -149,-19 -113,-106 -31,-153 58,-147 133,-107 189,-39
2400: 195,70 150,148 70,189 -17,177 -83,127 -126,56 -134,-31 -89,-110 -6,-145 80,-134 150,-89 193,-17
3200: 175,79 128,152 46,183 -36,160 -96,107 -132,35 -129,-49 -77,-119 5,-147 87,-131 149,-78 180,-3
4000: 144,79 91,145 8,163 -68,135 -122,80 -149,7 -134,-73 -79,-135 1,-158 79,-133 131,-74 153,0
4800: 97,69 38,124 -42,135 -113,104 -161,45 -174,-29 -154,-103 -98,-160 -18,-175 54,-140 97,-79 114,-7
