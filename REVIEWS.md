# Reviews

## 2027-01-08, of 7f248d7

I drove the built page in headless Chromium with no GPU, by mouse, keyboard and emulated touch.
There's one bug.

### Bug: on a detailed disc, a stroke isn't kept as it was drawn, and Erase takes pieces it never touched

**Input.** Places are the pad's, from its center, with y down. Take the first disc's file, turn on
the Horse's Border, and shade it with 5,000 points: add 200 chestnut strokes of width 6, where point
i (0 to 24) of stroke j is at x = −150 + 7j mod 200 + 4i, y = −50 + 3(j mod 5) + 4i + i mod 2. Open
it. A *circle* has a radius of 55, and is drawn clockwise from its right side in 0.6 s, as 60 mouse
moves that are 10 ms apart. Send the moves by the clock, as a hand does. It doesn't show if each
move waits for the page to take the one before.

1. With the Pen, draw circles round x = −190, −65, 65 and 190, at y = −120, lifting for 0.25 s
   between them.
2. Or draw just one, resting the pen for 0.25 s after the press.
3. Or add a leaf dot of width 32 at (−190, −120) to the file, and sweep one circle round it with
   Erase.

**The right answer** is circles, however late they show. README.md says "There's no limit on detail,
and your lines are kept as you drew them", and only warns that the page slows. The owner's own
example of a shaded disc has 5,000 points. In 3, only the Horse's tail should go, since the eraser
stays 39 from the dot's edge and "Paint and Erase take the piece that shows under the pointer".

**What it did,** with no warning, and whether or not the disc was spinning in 1 and 2:
1. The first is a circle, and the other three are half circles, closed by a straight line. They're
   that way on the pad and in the saved file, where two neighboring points are 103 to 110 apart.
   With Border off that's 78 to 96. With 20,000 points and no border, one or two of the four were
   saved as **a single dot**.
2. The same half circle. With 20,000 points, three tries of four left a single dot.
3. The dot was erased along with the tail, on every try. It's kept if each move waits for the page,
   or if the Horse isn't shaded.

The browser had reported all 240 moves of the four circles. The plain first disc shows a little of
this too, as its circles kept about 14 of their 61 points. A faster machine will need more detail.

### For the owner to decide

- **A download that's canceled or blocked still makes the disc safe.** README.md names this gap.
  With downloads blocked I drew, pressed "Save to a file" and then Start over. The page didn't ask,
  no file was written, and after a reload the drawing was gone. Should it ask anyway?
- **Escape doesn't give up a slider.** Hold the Tortoise's lane at 57, and press Escape: it goes
  back to 0. Move 2 pixels more and let go, and 59 is saved. Bob does the same. README.md's "Escape
  gives up a stroke or a drag" may only mean a drag in the mirror. Undo takes it back.
- **Typing a name lags on a detailed disc,** though the name isn't in the picture. "Dobbin" took
  0.4 s on the first disc, 1.5 s with 5,000 points, and 5 s with 20,000, or 14 s with a border.

### Tried, and found right

- Replacing: double clicks on each answer, Ctrl+Z and Escape under the question, and Undo after it.
- Keeping: a tab that's closed with a name or a stroke in hand, a browser that's killed just after a
  stroke, two tabs, going away and back, and full storage, which gets a notice. A crash does lose a
  name that's still being typed.
- Files: cut short, empty, doubled, binary, deeply nested, with a byte order mark, with no rings or
  too many, with a color twice, and with a drift, size or width out of range. Strokes with no points
  or at ±1,000, and names that are long, alike or markup, all open.
- Borders: 720 copies of random loops, hairpins and tiny shapes, at three sizes. Chromium's painting
  of the SVG file's paths matched the true distance from the line to 0.07 mm, with no holes.
- Paper: the sheets, pictures and bars of six sizes in PDF, with and without the dialog, and of the
  first disc from a phone's window and with a notice showing.
- Undo by keyboard from switches, sliders and menus, and in the middle of a sweep. A half typed name
  followed by a touch elsewhere. Moving a ring. Six widths, from 320 to 1,024 pixels.
