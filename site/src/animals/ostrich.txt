line chestnut 13 -42,20 -56,95 -56,95 -44,170 -44,170 -22,174
line chestnut 13 14,20 4,95 4,95 16,170 16,170 40,174
shape ivory 5 -80,-40 -96,-104 -142,-112 -160,-84 -132,-76 -132,-76 -176,-66 -172,-34 -140,-40 -140,-40 -160,-10 -130,4 -84,-8
shape gold 5 116,-176 164,-160 164,-160 116,-148
shape blush 5 36,-30 72,-56 72,-120 68,-172 98,-192 128,-176 124,-148 96,-144 98,-110 102,-40 60,10
shape soot 5 -112,-36 -70,-84 0,-86 44,-52 84,-40 80,10 34,40 -20,40 -84,30
shape ivory 5 56,-60 80,-50 104,-54 100,-28 76,-24 54,-38
shape ivory 5 34,-34 -10,-56 -88,-44 -88,-44 -62,-28 -82,-12 -82,-12 -50,-8 -60,10 -60,10 14,8
line soot 11 104,-169
