shape leaf 5 -140,10 -204,34 -204,34 -130,38
shape leaf 5 -132,10 -70,10 -80,80 -62,116 -62,116 -132,116 -132,116 -124,70
shape leaf 5 44,10 106,10 100,80 120,116 120,116 50,116 50,116 54,70
shape leaf 5 100,-14 140,-36 150,-86 204,-94 238,-60 224,-28 182,-22 160,24 100,38
shape chestnut 5 -158,20 -158,20 -140,-74 -66,-128 34,-128 106,-74 126,20 126,20
shape gold 5 -52,-100 20,-100 36,-54 14,-14 -46,-14 -68,-54
shape gold 5 -84,-88 -80,-46 -66,-12 -134,-10 -122,-60
shape gold 5 52,-88 48,-46 34,-12 102,-10 90,-60
shape scarlet 5 -170,6 -140,4 110,4 138,6 138,38 110,40 -140,40 -170,38
line soot 13 196,-66
line soot 5 226,-46 208,-40 194,-46
