shape scarlet 5 -120,-40 -176,-110 -238,-128 -238,-128 -196,-44 -238,38 -238,38 -176,22
shape scarlet 5 -64,-90 -56,-166 -56,-166 24,-156 84,-104
shape scarlet 5 -20,10 -50,76 -96,96 -96,96 -72,0
shape scarlet 5 100,14 76,84 30,106 30,106 44,14
shape gold 5 -160,-44 -80,-96 30,-132 140,-112 212,-50 212,-50 186,-36 186,-36 206,-20 206,-20 130,34 20,40 -80,10
line chestnut 6 112,-100 84,-44 112,14
line chestnut 6 50,-100 24,-84 46,-62 46,-62 16,-44 46,-24 46,-24 24,-4 50,14
line chestnut 6 -8,-86 -36,-66 -10,-44 -10,-44 -36,-22 -8,-2
line chestnut 6 -62,-64 -88,-44 -62,-24
line ivory 32 150,-66
line soot 16 153,-66
