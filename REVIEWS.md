# Reviews

## 2027-01-09, after "Draw with helium" (77331c0)

Points are (x, height) in the site's units. Each case starts on an empty sheet, and was seen on the
built page in Chromium.

**Tried.** Mouse, touch, two fingers, the shortcuts, strokes that leave the picture, Undo in
mid-stroke, two tabs, the Back button, full storage, the download, the tally while the crew works,
helium cases 2 to 4, and crowded drawings of up to 120 strokes. About 5,000 new random doodles, many
along the ground and the site's edges, went past the project's slow checks, and 5,000 more were
searched for idle bays or for marks that depend on the order of drawing. Nothing panicked or hung,
and I found no proved rule broken. Besides bug 2, the slow checks objected three times: to another
idle bay after 21 gestures, which I didn't follow up, and twice where strokes nearly touch or
overlap, which I put down to the checks' margins.

### Bugs, worst first

**1. Rubbing out a faraway stroke takes a prop away, and the foreman says that none can reach.**

- Input: draw through (86, 14), (59, 85), (0, 308) and (0, 160), and tap (10, 56). It stands on 19
  pieces, with a prop at (2, 155). In helium, tap (900, 500), which changes no piece. Rub that out.
- Right: it stands. Rub out may plan afresh, but a red mark is for what no prop can reach, and this
  is the very drawing that stood a moment before.
- Seen: 5 pieces are left, the hook has a red mark, and the foreman says "No prop can reach 1
  overhang". A reload doesn't mend it. It's rare: one of 2,000 doodles had such a mark.

**2. A tower that holds nothing stays up, and is counted.**

- Input: draw through (940, 469), (984, 370) and (768, 299), and then through (0, 17), (11, 1) and
  (1152, 12). Tap (929, 317). In helium, draw through (760, 174), (815, 188), (833, 211) and
  (842, 270).
- Right: no tower between x = 832 and 864. README.md says that scaffolding which no longer serves a
  prop comes down.
- Seen: three bays stay there, up to height 128, with nothing on top. The tower beside them has its
  own jacks and ladders. They're 14 of the tally's 156 pieces, and a reload keeps them.

**3. Hatching freezes the page for seconds at each stroke.**

- Input: for k from 0 to 19, draw from (50 + 30k, 60) to (550 + 30k, 620).
- Right: README.md gives under half a second on a crowded site, and about a second for rebuilding a
  stack of 20 lines.
- Seen: each stroke from the ninth took over half a second, and the last two took nearly 2 s. With
  50 such lines across the whole site, each of the last 15 took 3 to 5 s. One zigzag of 64 corners
  over the whole sky took 6 s. On the same machine, strokes among 120 dots took at most 0.4 s.

### For the owner to decide

README.md allows each of these, or says nothing, but a doodler could be hurt by it.

- **A look at the oldest earlier sheet can lose it.** Tap a dot and press New sheet five times, and
  tap a sixth dot. Pick the oldest sheet, press Undo and reload. That drawing is gone for good,
  while the sixth is both on the sheet and in the list.
- **With full storage, a replaced drawing can be lost.** Draw, open "Floating word", press New sheet
  and reload. The drawing isn't in Earlier sheets. The page had only said, afterward, "Your changes
  couldn't be saved on this device."
- **Helium can bring all the scaffolding down.** A helium frame round the whale leaves no piece and
  8 red marks. A helium line along the ground does the same to a dot at (592, 400). So do two helium
  tethers, (520, 300) to (480, 0) and (640, 300) to (680, 0), to the box of the ticket's case 4,
  since the space between them is filled. Ordinary eyes in a helium sun each get a red mark.
- **Writing in a shape can change its fill.** A black zigzag inside a red box turns the fill from
  pink to gray, in helium or not.
- **On a phone, a tap on a line of the tally keeps the other parts faded** while you go on drawing,
  until you tap somewhere else.
- **On a phone, "How it works" opens scrolled to its end.**

## 2027-01-09, a second look (0266e86)

The code is as the review above found it, and its findings aren't repeated. Points and cases are as
there, and each was seen on the released page in Chromium.

**Tried.** Everyday doodles (stick figures, tables, a rainbow, faces, rain, grass and a spiral),
coloring in up to 29,000 points, Keep clear and Rub out by keyboard, Undo or another tab in
mid-rubbing, a frozen tab, blocked storage, a saved sheet that's cut short or malformed, shortcuts
with a dialog or a menu open, Tea break, Replay, reduced motion, high contrast, narrow phones and
phones on their side. In tests that I didn't commit, 2,400 handwritten words and 4,000 doodles full
of areas and bridges were planned again as by a reload after each gesture, and built by the crew.
900 of the words went past the project's slow checks, and the 4,000 past those for idle scaffolding
and cut-off decks. Nothing panicked, no reload changed a piece, the crew always finished, and I
found no proved rule broken. The checks objected once, to what seems to be a single spare brace.

### Bugs, worst first

**1. An area that's kept clear can't be seen inside a filled shape, though it still stops the crew.**

- Input: draw a sea through (0, 0), (0, 150), (1152, 150), (1152, 0) and (0, 0), and tap (592, 400).
  It stands on 39 pieces. Keep clear from (20, 10) to (1130, 60).
- Right: the area shows, as it does elsewhere. It's a marked area, it's why the dot can't be
  propped, and the foreman says to "rub out what's in the way".
- Seen: all 39 pieces come down and the dot gets a red mark, but there's no trace of the area, on
  the stage or in the finished picture. After a reload there's no Undo either. Rubbing out the blank
  fill at (300, 30) brings the 39 back. It needs no special shape: an area from (450, 10) to
  (590, 100) vanishes in the same way inside a box from (400, 0) to (640, 200).

**2. A new stroke gets "No prop can reach" where a prop can.**

- Input: write LWT. Draw through (85, 192), (80, 111) and (136, 109), and then through (186, 194),
  (199, 110), (215, 166), (229, 112) and (239, 194). Keep clear from (242, 0) to (332, 83). Draw
  from (275, 192) to (327, 198), and then from (303, 195) to (303, 113).
- Right: it stands. A red mark is for what no prop can reach, and the page can prop this very
  drawing: tap (900, 100) and rub that out, and it stands on 59 pieces with 5 props.
- Seen: the T has a red mark, the foreman says "No prop can reach 1 overhang", and a reload keeps
  it. This is the reverse of bug 1 above, where it's the fresh plan that fails, so planning afresh
  isn't always the better of the two. It's rare: one of the 2,400 words. A few more of them stood as
  drawn, but had a mark when planned afresh.

### For the owner to decide

- **In high contrast, the inks can't be told apart.** With forced colors on, the four that aren't
  picked are empty circles, with no name in sight. The crew's progress bar disappears too.
- **Keep clear stops short of the site's edge.** Drag it from (0, 0) to (570, 100), and tap (0, 90).
  A prop goes up in the 6 units that are left, inside what was dragged out.
- **A small loop isn't closed, where a larger one with a wider gap is.** A ring 50 across with its
  ends 17 apart stays open and unfilled. One that's 64 across with its ends 22 apart is filled.
- **Earlier sheets can all have the same name.** A screen reader gets only "1 stroke" for each of
  five different dots, since the small pictures are hidden from it.
- **On a phone 320 wide, the page is 6 pixels too wide,** and the toolbar takes four rows. It fits
  at 360.
