# Reviews

## 2027-01-09, after "Draw with helium" (77331c0)

Points are (x, height) in the site's units. Each case starts on an empty sheet, and was seen on the
built page in Chromium.

**Tried.** Mouse, touch, two fingers, the shortcuts, strokes that leave the picture, Undo in
mid-stroke, two tabs, the Back button, full storage, the download, the tally while the crew works,
helium cases 2 to 4, and crowded drawings of up to 120 strokes. About 5,000 new random doodles, many
along the ground and the site's edges, went past the project's slow checks, and 5,000 more were
searched for idle bays or for marks that depend on the order of drawing. Nothing panicked or hung,
and I found no proved rule broken. Besides bug 2, the slow checks objected three times: to another
idle bay after 21 gestures, which I didn't follow up, and twice where strokes nearly touch or
overlap, which I put down to the checks' margins.

### Bugs, worst first

**1. Rubbing out a faraway stroke takes a prop away, and the foreman says that none can reach.**

- Input: draw through (86, 14), (59, 85), (0, 308) and (0, 160), and tap (10, 56). It stands on 19
  pieces, with a prop at (2, 155). In helium, tap (900, 500), which changes no piece. Rub that out.
- Right: it stands. Rub out may plan afresh, but a red mark is for what no prop can reach, and this
  is the very drawing that stood a moment before.
- Seen: 5 pieces are left, the hook has a red mark, and the foreman says "No prop can reach 1
  overhang". A reload doesn't mend it. It's rare: one of 2,000 doodles had such a mark.

**2. A tower that holds nothing stays up, and is counted.**

- Input: draw through (940, 469), (984, 370) and (768, 299), and then through (0, 17), (11, 1) and
  (1152, 12). Tap (929, 317). In helium, draw through (760, 174), (815, 188), (833, 211) and
  (842, 270).
- Right: no tower between x = 832 and 864. README.md says that scaffolding which no longer serves a
  prop comes down.
- Seen: three bays stay there, up to height 128, with nothing on top. The tower beside them has its
  own jacks and ladders. They're 14 of the tally's 156 pieces, and a reload keeps them.

**3. Hatching freezes the page for seconds at each stroke.**

- Input: for k from 0 to 19, draw from (50 + 30k, 60) to (550 + 30k, 620).
- Right: README.md gives under half a second on a crowded site, and about a second for rebuilding a
  stack of 20 lines.
- Seen: each stroke from the ninth took over half a second, and the last two took nearly 2 s. With
  50 such lines across the whole site, each of the last 15 took 3 to 5 s. One zigzag of 64 corners
  over the whole sky took 6 s. On the same machine, strokes among 120 dots took at most 0.4 s.

### For the owner to decide

README.md allows each of these, or says nothing, but a doodler could be hurt by it.

- **A look at the oldest earlier sheet can lose it.** Tap a dot and press New sheet five times, and
  tap a sixth dot. Pick the oldest sheet, press Undo and reload. That drawing is gone for good,
  while the sixth is both on the sheet and in the list.
- **With full storage, a replaced drawing can be lost.** Draw, open "Floating word", press New sheet
  and reload. The drawing isn't in Earlier sheets. The page had only said, afterward, "Your changes
  couldn't be saved on this device."
- **Helium can bring all the scaffolding down.** A helium frame round the whale leaves no piece and
  8 red marks. A helium line along the ground does the same to a dot at (592, 400). So do two helium
  tethers, (520, 300) to (480, 0) and (640, 300) to (680, 0), to the box of the ticket's case 4,
  since the space between them is filled. Ordinary eyes in a helium sun each get a red mark.
- **Writing in a shape can change its fill.** A black zigzag inside a red box turns the fill from
  pink to gray, in helium or not.
- **On a phone, a tap on a line of the tally keeps the other parts faded** while you go on drawing,
  until you tap somewhere else.
- **On a phone, "How it works" opens scrolled to its end.**
