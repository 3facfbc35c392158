shape scarlet 5 -110,-40 -160,-92 -226,-96 -282,-56 -282,-56 -226,-16 -160,-16 -116,-10
shape ivory 5 -232,-88 -232,-88 -282,-56 -282,-56 -232,-24 -232,-24 -240,-44 -218,-56 -240,-68
line soot 17 -78,20 -104,84 -104,84 -96,142 -96,142 -80,146
line soot 17 66,20 68,142 68,142 84,146
line soot 17 -104,20 -134,84 -134,84 -126,142 -126,142 -110,146
line soot 17 94,20 98,142 98,142 114,146
shape soot 5 146,-96 170,-152 170,-152 184,-88
shape scarlet 5 -136,-24 -100,-62 -20,-52 66,-56 104,-88 116,-156 116,-156 152,-110 186,-100 204,-72 256,-56 256,-56 206,-28 152,-22 124,30 60,40 -40,24 -86,40 -130,36
shape ivory 5 252,-54 252,-54 206,-28 152,-22 126,26 84,38 84,38 108,-10 124,-58 176,-54
line soot 12 180,-76
line soot 16 254,-57
