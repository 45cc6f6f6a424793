# Reviews

## 2027-01-09, at 103cb8f

Four bugs, all small. None changes a verdict. "North cut" is the trench in TICKET.md, with its story.

**Tried,** on the built page in Chromium:

- 150 random stories in North cut, with 1,086 finds, against a separate model that works a
  millimeter at a time. Every find's row agreed, and so did whether the story fits.
- Pasting tabs, CRLF, a byte order mark, odd spaces, markup, emoji, decimal commas, places on a
  boundary, 250 and 251 rows, and the same rows twice. Then reloading, and opening the file elsewhere.
- Two tabs, a frozen tab, the Back button, full storage, a file and a notebook that were cut short,
  undoing a deleted trench, and shortcuts behind a dialog.
- The largest trench with 40 clips and 1,000 finds, where a paste takes about a second. With 3,000
  finds that all contradict a story, a paste takes 4 s and an edit up to 3 s.

### Bugs, worst first

1. **Renaming a story erases the argument that another tab has just saved.**
   - Input: open "The temple chronicle" in two tabs. In the first, choose Story, "Rename…". In the
     second, do the same, replace the argument with "New argument", and save. In the first, change
     only the title, and save.
   - Right: the new argument stays, or the save is refused. The README has the page refuse an edit
     to a story or a trench that another tab changed unseen, and nobody asked for the old argument.
   - Seen: both tabs go back to "The monks wrote…", with no warning, and the second tab's Undo is
     disabled. Only Undo in the first tab brings the text back.
2. **Pointing at a find can give another find's name, layer and year.**
   - Input: in North cut, paste `Bell, 1150, Ditch fill, 6, 1.4` and
     `Pipe, 1620, Topsoil, 6.1, 1.55`. Point at the very middle of the bell's marker, which the
     pipe's doesn't cover.
   - Right: "Bell. Found in the ditch fill. Made in 1150 or later." It's the marker under the
     pointer, and its own year is left out, so pointing is the only way to read it on the wall.
   - Seen: "Pipe. Found in the topsoil. Made in 1620 or later." In the ticket's case 6, pointing
     at Bead 100's place, 4 m along and 2 m up, gives "Bead 103".
3. **A low find's year is off the picture, and still crowds out another.**
   - Input: a trench with the bedrock `0, 0; 6, 0` and the layer Clay `0, 1; 6, 1`. Paste
     `Coin, 900, Clay, 1.5, 0.1`, and then `Bead, 800, Clay, 1.5, 0.3`.
   - Right: the coin's year can be read. The ticket and the README only leave out a year that would
     overlap one that's shown, and a height may be as low as 0.
   - Seen: 900 is wholly below the picture's edge, even with no other find. Then 800 is left out
     too, so neither has a year. A year is partly cut off for a find at 0.2 m, and nearly all of it
     is for one at 0.3 m on a phone.
4. **A name that starts with a capital outside A to Z keeps it in sentences.**
   - Input: a trench with the layers "Épandage" and "Глина". Paste a row that names the second, at
     a place in the first.
   - Right: "the глина" and "the épandage". The README says that a name is in lower case there,
     unless it has a capital after its first character.
   - Seen: "that place isn’t in the Глина. The wall has the Épandage there."

### For the owner to decide

The README allows each of these, but they could hurt.

- **A correctly measured find can stop a whole paste.** In North cut,
  `Pin, 1150, Ditch fill, 4.349, 1.3` is 9 mm above the ditch's measured side. It's refused with "The
  wall has the blue clay there", and the same place is accepted as Blue clay. A find on the surface,
  `Pin, 1150, Topsoil, 3, 2.5`, is refused too. Should a find this near its layer be taken?
- **A corrected row leaves its mistake in the record.** Paste `Nail, 1400, Blue clay, 6, 0.7`, and
  then the same with 1000. The page says "1 find added", and the story still fails by 400 years.
  After a reload, wrong finds can only be removed one at a time. Should a paste warn of this?
- **In an invented trench, a friend gets another verdict from the same file.** In the east bank,
  choose "Show a story that fits", and paste `Iron key, 1250, Gray silt, 2, 1.8`. It has one
  contradiction. Its download has no key, and in a fresh browser it fits. Neither side is told.
- **One stray edit destroys a notebook that can't be read.** The page warns, and offers the text.
  But nudging a clip then overwrites it, own trenches and all, and Undo doesn't bring it back.
