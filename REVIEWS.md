# Reviews

The bugs in the two reviews of 2027-01-08 have been fixed, as have the scrolling and the high
contrast. The owner settled their other questions, which README.md gives as limits.

## 2027-01-08, of 7f248d7

I drove the built page in headless Chromium with no GPU, by mouse, keyboard and emulated touch.
There's one bug.

### Bug: on a detailed disc, a stroke isn't kept as it was drawn, and Erase takes pieces it never touched

**Input.** Places are the pad's, from its center, with y down. Take the first disc's file, turn on
the Horse's Border, and shade it with 5,000 points: add 200 chestnut strokes of width 6, where point
i (0 to 24) of stroke j is at x = −150 + 7j mod 200 + 4i, y = −50 + 3(j mod 5) + 4i + i mod 2. Open
it. A *circle* has a radius of 55, and is drawn clockwise from its right side in 0.6 s, as 60 mouse
moves that are 10 ms apart. Send the moves by the clock, as a hand does. It doesn't show if each
move waits for the page to take the one before.

1. With the Pen, draw circles round x = −190, −65, 65 and 190, at y = −120, lifting for 0.25 s
   between them.
2. Or draw just one, resting the pen for 0.25 s after the press.
3. Or add a leaf dot of width 32 at (−190, −120) to the file, and sweep one circle round it with
   Erase.

**The right answer** is circles, however late they show. README.md says "There's no limit on detail,
and your lines are kept as you drew them", and only warns that the page slows. The owner's own
example of a shaded disc has 5,000 points. In 3, only the Horse's tail should go, since the eraser
stays 39 from the dot's edge and "Paint and Erase take the piece that shows under the pointer".

**What it did,** with no warning, and whether or not the disc was spinning in 1 and 2:
1. The first is a circle, and the other three are half circles, closed by a straight line. They're
   that way on the pad and in the saved file, where two neighboring points are 103 to 110 apart.
   With Border off that's 78 to 96. With 20,000 points and no border, one or two of the four were
   saved as **a single dot**.
2. The same half circle. With 20,000 points, three tries of four left a single dot.
3. The dot was erased along with the tail, on every try. It's kept if each move waits for the page,
   or if the Horse isn't shaded.

The browser had reported all 240 moves of the four circles. The plain first disc shows a little of
this too, as its circles kept about 14 of their 61 points. A faster machine will need more detail.

### For the owner to decide

- **A download that's canceled or blocked still makes the disc safe.** README.md names this gap.
  With downloads blocked I drew, pressed "Save to a file" and then Start over. The page didn't ask,
  no file was written, and after a reload the drawing was gone. Should it ask anyway?
- **Escape doesn't give up a slider.** Hold the Tortoise's lane at 57, and press Escape: it goes
  back to 0. Move 2 pixels more and let go, and 59 is saved. Bob does the same. README.md's "Escape
  gives up a stroke or a drag" may only mean a drag in the mirror. Undo takes it back.
- **Typing a name lags on a detailed disc,** though the name isn't in the picture. "Dobbin" took
  0.4 s on the first disc, 1.5 s with 5,000 points, and 5 s with 20,000, or 14 s with a border.

### Tried, and found right

- Replacing: double clicks on each answer, Ctrl+Z and Escape under the question, and Undo after it.
- Keeping: a tab that's closed with a name or a stroke in hand, a browser that's killed just after a
  stroke, two tabs, going away and back, and full storage, which gets a notice. A crash does lose a
  name that's still being typed.
- Files: cut short, empty, doubled, binary, deeply nested, with a byte order mark, with no rings or
  too many, with a color twice, and with a drift, size or width out of range. Strokes with no points
  or at ±1,000, and names that are long, alike or markup, all open.
- Borders: 720 copies of random loops, hairpins and tiny shapes, at three sizes. Chromium's painting
  of the SVG file's paths matched the true distance from the line to 0.07 mm, with no holes.
- Paper: the sheets, pictures and bars of six sizes in PDF, with and without the dialog, and of the
  first disc from a phone's window and with a notice showing.
- Undo by keyboard from switches, sliders and menus, and in the middle of a sweep. A half typed name
  followed by a touch elsewhere. Moving a ring. Six widths, from 320 to 1,024 pixels.

## 2027-01-08, a second review, of 647e98d

I drove the built page in headless Chromium, and looked where the review above didn't. There are two
more bugs, and the one above is still open. Places are the pad's, from its center, with y down.

### Bug: Stride turns a single hand-drawn leg into a wide zigzag

**Input.** On the first disc, Clear the Horse, which leaves Stride at 90. With the Pen, draw one
upright leg of 24 points, where point i (0 to 23) is at y = 30 + 6i. Its x is 0 for three points, 1
for the next three, and so on, which is a tremble of less than a pixel. A flamingo's body and neck
can go above the dashed line, and the leg still zigzags.

**The right answer** is a leg that swings, much as it does when every x is 0. That one is 6 to 9 mm
long on paper, and bows by 0.5 mm at most. README.md says that "Stride swings whatever is below the
dashed line, so that anything with legs can gallop", and motion.stet that "no drawing is torn
apart".

**What it did.** The pad shows a straight leg, but the copies have a zigzag like a spring, in the
mirror and in the SVG. There its line is **11 to 31 mm long, and zigzags up to 5.9 mm from side to
side**, from a tremble of 0.07 mm.
- A smooth wave, with x = 2 sin(i / 2.2), is just as wide. A leg that steps sideways by 1 just once,
  halfway down, gets a kink of 3 mm.
- A new ring does it too, with the motion that it comes with.
- It doesn't happen with Stride at 0, or with two such wavy legs that are 20 or 200 apart.

### Bug: Paint and Erase take pieces while the pointer is off the pad

**Input.** Swap for the Hare, and choose Erase. Press on bare paper at (−200, −150), drag straight
up and off the pad to (−200, −260), go right to (200, −260), and let go.

**The right answer** is no change. The pointer passes more than 60 above the ears, and "Paint and
Erase take the piece that shows under the pointer, or a thin line that it only just misses".

**What it did.** The Hare's upright ear was erased, and with Paint it turned scarlet. A line of my
own that reached the pad's edge was erased in the same way. Undo brings them back.

### For the owner to decide

- **Scrolling on a phone can change the race.** At 390 by 700, put a finger on the left part of the
  Horse's lane, and swipe straight down. The page scrolls, and the Horse goes from 13 copies to 10,
  and runs backward. That's saved, and Bob does the same. A plain slider in Chromium does it too,
  but here the lanes cross the screen. Should a swipe that scrolls leave them alone?
- **A near miss can take a line that's wholly hidden.** Put a fine line from (−40, 4) to (40, 4) on
  a gold shape, and cover it with a scarlet shape whose top edge is at y = 2. Erase on the gold at
  (0, −3) removes the hidden line, so nothing seems to happen.
- **In high contrast (forced colors), the inks and the lanes' sliders can't be seen.** Every ink and
  nib but the chosen one is an empty circle, and a lane has no track or knob.
- **Small screens.** At 320 pixels the name field shows "Horse" as "H…". On a phone held sideways,
  at 667 by 375, the whole pad only fits with the toolbar over its top.

### Tried, and found right

- 600 random actions, with Undo, Escape and Tab in the middle of drags. Undoing them all gave the
  first disc, redoing them gave the last, and the mirror was the same picture after a reload.
- Paper: all 24 sizes on Letter, and the first disc with background graphics, a dark theme or a
  tooltip showing. Opening the dialog 15 times adds no work to a print.
- Real blur isn't dimmed, at up to five pixels to the CSS pixel.
- Names: an input method, emoji at the length limit, typing at the front, and the field's own Undo.
- Keeping: Back after another tab's change, with the browser's page cache and without, a frozen tab,
  and storage that's blocked, which gets a notice. A second tab that only looks doesn't cost Undo.
- Double clicks on Remove and Add a ring, moving a ring by keyboard, and a tiny circle by touch.
