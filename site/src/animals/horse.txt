shape gold 5 -150,-50 -185,-88 -232,-72 -236,-20 -268,14 -268,14 -232,12 -238,38 -238,38 -192,14 -196,-40 -160,-28
shape ivory 5 -133,-20 -53,0 -68,55 -96,88 -99,138 -88,160 -118,160 -118,128 -131,88 -114,56
shape gold 5 -116,153 -92,151 -81,174 -81,174 -118,174 -118,174
shape ivory 5 38,0 90,0 81,55 85,94 74,112 74,140 84,160 54,160 56,130 56,92 50,52
shape gold 5 56,153 80,151 91,174 91,174 54,174 54,174
shape ivory 5 -165,-20 -85,0 -100,55 -128,88 -131,138 -120,160 -150,160 -150,128 -163,88 -146,56
shape gold 5 -148,153 -124,151 -113,174 -113,174 -150,174 -150,174
shape ivory 5 70,0 122,0 113,55 117,94 106,112 106,140 116,160 86,160 88,130 88,92 82,52
shape gold 5 88,153 112,151 123,174 123,174 86,174 86,174
shape gold 5 140,-168 100,-184 58,-164 58,-164 70,-150 30,-130 30,-130 46,-116 8,-92 8,-92 26,-82 4,-54 70,-60
shape ivory 5 122,-150 124,-192 124,-192 150,-158
shape ivory 5 -150,-62 -95,-70 -30,-50 30,-58 58,-92 84,-146 130,-170 162,-154 186,-116 216,-84 206,-58 182,-62 162,-84 134,-90 128,-104 122,-62 138,-15 122,30 70,40 0,40 -60,30 -110,40 -160,24 -174,-25
shape peacock 5 -74,-62 -74,-62 -25,-52 36,-64 36,-64 40,14 -20,18 -76,14
shape scarlet 5 -70,-84 -70,-84 -25,-56 28,-82 28,-82 22,-18 -20,-10 -58,-22
line scarlet 12 42,-48 80,-12 130,-12
line scarlet 7 134,-158 150,-112 176,-76
line scarlet 7 194,-102 172,-78
line gold 18 90,-17
line soot 12 164,-128
line soot 6 202,-78
