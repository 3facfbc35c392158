shape ivory 5 -150,-44 -176,-70 -210,-54 -214,-20 -186,0 -152,-10
shape chestnut 5 48,0 92,0 84,70 80,128 108,134 106,152 58,152 58,80
shape chestnut 5 74,0 120,0 110,70 106,128 134,134 132,152 84,152 84,80
shape chestnut 5 -168,-20 -60,0 -76,60 -128,100 -126,128 -78,132 -78,154 -154,154 -166,92 -146,58
shape chestnut 5 134,-84 104,-130 104,-194 104,-194 150,-150 156,-88
shape chestnut 5 124,-74 70,-104 36,-174 36,-174 108,-148 146,-90
line blush 12 118,-100 92,-124 66,-150
shape chestnut 5 -176,-20 -136,-80 -50,-86 30,-56 92,-54 118,-102 170,-102 208,-66 222,-42 192,-20 146,-18 124,30 60,40 -40,36 -110,40 -160,30
shape ivory 5 142,-20 124,28 70,40 10,38 10,38 84,14 112,-24
line soot 5 -120,-40 -70,-36 -62,20
line scarlet 13 94,-60 112,-32 142,-16
line soot 14 172,-68
line blush 14 214,-48
