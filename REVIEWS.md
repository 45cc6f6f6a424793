# Reviews

## 2027-01-09, at 103cb8f

Four bugs, all small. None changes a verdict. "North cut" is the trench in TICKET.md, with its story.

**Tried,** on the built page in Chromium:

- 150 random stories in North cut, with 1,086 finds, against a separate model that works a
  millimeter at a time. Every find's row agreed, and so did whether the story fits.
- Pasting tabs, CRLF, a byte order mark, odd spaces, markup, emoji, decimal commas, places on a
  boundary, 250 and 251 rows, and the same rows twice. Then reloading, and opening the file elsewhere.
- Two tabs, a frozen tab, the Back button, full storage, a file and a notebook that were cut short,
  undoing a deleted trench, and shortcuts behind a dialog.
- The largest trench with 40 clips and 1,000 finds, where a paste takes about a second. With 3,000
  finds that all contradict a story, a paste takes 4 s and an edit up to 3 s.

### Bugs, worst first

1. **Renaming a story erases the argument that another tab has just saved.**
   - Input: open "The temple chronicle" in two tabs. In the first, choose Story, "Rename…". In the
     second, do the same, replace the argument with "New argument", and save. In the first, change
     only the title, and save.
   - Right: the new argument stays, or the save is refused. The README has the page refuse an edit
     to a story or a trench that another tab changed unseen, and nobody asked for the old argument.
   - Seen: both tabs go back to "The monks wrote…", with no warning, and the second tab's Undo is
     disabled. Only Undo in the first tab brings the text back.
2. **Pointing at a find can give another find's name, layer and year.**
   - Input: in North cut, paste `Bell, 1150, Ditch fill, 6, 1.4` and
     `Pipe, 1620, Topsoil, 6.1, 1.55`. Point at the very middle of the bell's marker, which the
     pipe's doesn't cover.
   - Right: "Bell. Found in the ditch fill. Made in 1150 or later." It's the marker under the
     pointer, and its own year is left out, so pointing is the only way to read it on the wall.
   - Seen: "Pipe. Found in the topsoil. Made in 1620 or later." In the ticket's case 6, pointing
     at Bead 100's place, 4 m along and 2 m up, gives "Bead 103".
3. **A low find's year is off the picture, and still crowds out another.**
   - Input: a trench with the bedrock `0, 0; 6, 0` and the layer Clay `0, 1; 6, 1`. Paste
     `Coin, 900, Clay, 1.5, 0.1`, and then `Bead, 800, Clay, 1.5, 0.3`.
   - Right: the coin's year can be read. The ticket and the README only leave out a year that would
     overlap one that's shown, and a height may be as low as 0.
   - Seen: 900 is wholly below the picture's edge, even with no other find. Then 800 is left out
     too, so neither has a year. A year is partly cut off for a find at 0.2 m, and nearly all of it
     is for one at 0.3 m on a phone.
4. **A name that starts with a capital outside A to Z keeps it in sentences.**
   - Input: a trench with the layers "Épandage" and "Глина". Paste a row that names the second, at
     a place in the first.
   - Right: "the глина" and "the épandage". The README says that a name is in lower case there,
     unless it has a capital after its first character.
   - Seen: "that place isn’t in the Глина. The wall has the Épandage there."

### For the owner to decide

The README allows each of these, but they could hurt.

- **A correctly measured find can stop a whole paste.** In North cut,
  `Pin, 1150, Ditch fill, 4.349, 1.3` is 9 mm above the ditch's measured side. It's refused with "The
  wall has the blue clay there", and the same place is accepted as Blue clay. A find on the surface,
  `Pin, 1150, Topsoil, 3, 2.5`, is refused too. Should a find this near its layer be taken?
- **A corrected row leaves its mistake in the record.** Paste `Nail, 1400, Blue clay, 6, 0.7`, and
  then the same with 1000. The page says "1 find added", and the story still fails by 400 years.
  After a reload, wrong finds can only be removed one at a time. Should a paste warn of this?
- **In an invented trench, a friend gets another verdict from the same file.** In the east bank,
  choose "Show a story that fits", and paste `Iron key, 1250, Gray silt, 2, 1.8`. It has one
  contradiction. Its download has no key, and in a fresh browser it fits. Neither side is told.
- **One stray edit destroys a notebook that can't be read.** The page warns, and offers the text.
  But nudging a clip then overwrites it, own trenches and all, and Undo doesn't bring it back.

## 2027-01-09, a second review, at 2f0fa72

Three bugs. Two give a wrong verdict in a measured trench, and the third is a wrong message. The
first review kept mostly to North cut and to pasting, so this one took other walls, the sheet and the
clips' fields. The code hasn't changed since then. A semicolon here is the end of a row.

**Tried,** on the built page in Chromium:

- Thin layers, steep pits, a floor with sharp ends and a narrow stake, each with its true story.
- 200 random measured trenches with marks, each with a random story, against a separate model that
  shapes the clips as the code does. The contacts' lengths and the contradictions' headlines agreed.
  Saving 50 of those sheets untouched changed nothing.
- 2,700 random clicks, drags, keys and entries, in six runs. Nothing threw an error, and each run
  had the same clips and contradictions after a reload.
- Odd titles and layer names through a reload, a download and a friend's browser. Several good and
  bad files at once, double clicks, repeated Escapes, dragging a layer, and odd numbers in the fields.
- 30 of the largest trenches in a notebook of 4 MB, where an edit takes 0.4 s, and 30 stories in
  one. With 20 deposits that all run from 700 to 1700, an edit takes 2.5 s. The README says up to 1 s.

### Bugs, worst first

1. **With a thin layer, an early sealing goes unflagged, or a true story fails.**
   - Input: the bedrock `0, 0.5; 6, 0.5`, Clay `0, 1; 6, 1`, Ash `0, 1.035; 6, 1.035` and Topsoil
     `0, 2; 6, 2`. Add "Silt settles" three times, and leave the clips as the page traces them, so
     the ash settles in 800–900 along the whole wall. Paste `Coin, 890, Clay, 2, 0.8`.
   - Right: "Clay is sealed 90 years too soon", by the spec's third rule. The ash's line is 3.5 cm
     above the clay's all along, and the README says that a deposit builds up to its line. The sheet
     takes layers from 2 cm. The same coin at 4 m along does get that contradiction.
   - Seen: "This story fits the evidence", and the coin's row reads "Sealed in 900".
   - The other way: make all four lines 12 m long, with the ash at 1.03 m and no coin. The three
     traced clips are the true story, and get "Topsoil has a contact that nobody found".
   - That verdict also depends on how the sheet was typed. Add a blank layer and remove it, twice,
     between the clay and the ash. The same lines with the same three clips then fit.
2. **The true story of a steep-sided pit is refused, for a contact that the wall has.**
   - Input: the bedrock `0, 0.5; 12, 0.5`, and these layers:
     - Clay: `0, 1.2; 4.9, 1.2, dug; 5, 1, dug; 6, 1, dug; 6.1, 1.2; 12, 1.2`
     - Sand: `0, 2; 4.9, 2, dug; 5, 1, dug; 6, 1, dug; 6.1, 2; 12, 2`
     - Pit fill: `4.9, 2; 6.1, 2`
     - Topsoil: `0, 2.5; 12, 2.5`

     Add silt twice, then a channel from 5 to 6 m with both levels at 1 m, then silt twice more.
   - Right: it fits. The pit was measured as dug through the sand, and *As found* draws its fill
     against the sand on both sides.
   - Seen: "Pit fill has a contact that nobody found. In this story, the pit fill fills a cut in the
     sand. The wall shows that nowhere." That contact isn't listed, so it can't be marked doubtful.
     Narrowing the channel to a point gives the same contradiction.
3. **A narrow layer is refused for a reason that's false.**
   - Input: the bedrock `0, 0.5; 12, 0.5`, Clay `0, 1; 12, 1` and Stake `4.02, 2; 4.08, 2`. Save.
   - Right: if it's refused, the message says that it's too narrow for the wall's 10 cm columns.
   - Seen: "Stake has no soil. Its line must be at least 2 cm above the ground somewhere on the
     wall." Its line is a meter above the ground, so the message gives no way to mend it.

### For the owner to decide

The README allows each of these, but they could hurt.

- **A deposit seals finds well past the end of its line.** On the bedrock `0, 0.5; 12, 0.5`, enter
  Clay `0, 1; 12, 1`, Floor `4, 1.3; 8, 1.3` and Topsoil `0, 2; 12, 2`, and add silt three times.
  `Coin, 890, Clay, 3, 0.8` is a meter outside the floor, but gives "Clay is sealed 90 years too
  soon", and the floor is blamed. The README only names "slopes and ripple" among what's tested, and
  the help has neither. Should a clip in a measured trench keep to the line that it's given?
- **An unsaved sheet is easy to lose.** Escape asks first, but Cancel and a reload drop all of it
  without asking, and a removed layer's rows can't be brought back on the sheet. A click outside
  *Paste finds* or *Rename…* closes that too, with its text.
- **A clip's line doesn't always take a measurement.** The sheet reads millimeters, but a level of
  `0.875` is dropped without a word. With a channel from 5 to 7 m, typing 9 for its left end and
  then 10 for its right gives 7 to 10 m. A year that's typed past the other end moves the clip.
- **A contact of 0.2 m can count as firm.** A layer `4, 2; 4.2, 2` on level clay is listed as 0.3 m
  long and "Firm", above the note that one under 0.3 m is doubtful.
