# How the Layers Formed

A trench has been cut through an old temple reservoir, and its excavators disagree about how the
layers formed. Each of their stories is a timeline of clips: silt settles, a bank is raised, a
channel is dug, a surface wears away. This page builds the cross section from the clips, holds it
against the recorded contacts and dated finds, and points to the clips that contradict them.

- **Play or scrub** to watch the wall form. Point at soil, with the mouse or the arrow keys, to see
  when it was laid and sealed.
- **Drag a clip,** or one of its ends, until the story fits. Select it to drag its line on the wall.
- **Click a contradiction** to single out its place and its clips. *As found* shows the recorded
  wall, and *Compare* hatches what differs.
- **The Story menu** starts a story from bare rock, downloads one for a friend, or shows one that
  fits. The `?` key opens the help.
- **Record a find** adds evidence of your own, and *Paste finds* adds it from a spreadsheet.
- **New trench** takes a wall that you measured yourself, to argue about in the same way.

The page comes with three trenches, each with three rival stories. Those and their finds are
invented, and can't be changed. Your work is saved in the browser, and there's no server.

The page is written in Stet, whose pages are experimental. It has only been tried in Chromium.

    stet run --watch    # serves it at http://127.0.0.1:8080
    stet prove          # proves the claims
    stet test           # runs the tests, some of them in Chromium
    stet release        # writes the site to site/dist

## How the evidence is read

- **Soil is sealed when another layer first covers it,** in the find's own column. Until then an
  object could be trodden in, even after the layer's clip has ended. A cut that later lays the soil
  bare doesn't unseal it. An object that's made in the very year of the sealing passes.
- **The nearest soil of a find's layer is judged,** in the find's column. If there's none, that's a
  contradiction too. Of two beds that are equally near, the lower is judged.
- **A buried find has to end up covered.** A find, even a visitor's own, is buried if the recorded
  wall has another layer above the find's soil, in its column. The finished story then needs some
  other layer, whichever it is, above the soil that's judged. Otherwise the find is "left
  uncovered", even if its cover was cut away. A find that's sealed too soon, or has no soil, gets
  only that report. If the story has none of the wall's next layer anywhere, "is missing" stands for
  both.
- **A contact that nobody recorded counts from a meter.** All its stretches are added up, even where
  interleaved layers put one above another. A recorded contact may be anywhere.
- **Lying directly on the bedrock is a contact,** with just one kind of face. Bare rock isn't one.
  A layer that shouldn't be on the rock points to the clips that laid that soil, and to any cut that
  reached the rock there.
- **Blame may miss a misplaced line.** A cut is blamed for a face that it failed to make only if it
  comes within 0.9 m of it, and a deposit isn't blamed for a contact that it failed to prevent, or
  for leaving another layer no room at all.
- **A find may be older than the timeline.** Its year is from 1 to 1700.

## A trench of your own

*New trench* opens a sheet for a title, the bedrock's line, and 1 to 20 layers, oldest first. Each
layer has a name, a color, a texture and the line of its top.

- **A line is 2 to 250 rows:** meters along (0 to 24, always rising), height (0 to 5) and, for a
  layer, "dug" or "worn" if its face is. Commas, tabs or spaces separate them. Numbers are rounded
  to the millimeter. A blank row is skipped, but counts when a message numbers the rows.
- **The bedrock starts at 0, and its last row ends the wall,** at 2 m or more. The wall's last
  column is the last whole 10 cm. Lines may run past it, but no soil there is drawn, counted or
  judged. Stories are built on this rock.
- **A layer fills from the ground up to its line,** in each column that the line reaches, unless
  that's less than 2 cm. A line runs straight between its rows, and a column takes the face of the
  last row at or before it.
- **Two layers that touch on the measured lines** have a contact too, if that's for at least 10 cm
  of height in all, even between columns or at a line's upright end. The lines are read at every
  place as they are in a column, so a layer is absent where it's under 2 cm. The later layer lies on
  the earlier, with the face that the earlier one's line has there. If no column has that contact,
  it's listed last and without a length, is always doubtful, and takes no mark. The bedrock isn't a
  layer, so its contacts come only from the columns.
- **A contact is doubtful** if it's marked so, or is unmarked and under 0.3 m in all. A story may
  have it at any length, and is otherwise judged as if it weren't recorded. A find under it is still
  buried. A mark is dropped when the sheet is saved with no column that has its contact.
- **Saving is refused** for a bad row, a layer with no soil, a name or title that's blank or over 40
  characters, or a layer's name that repeats another's or "Bedrock", ignoring case. A title that's
  taken gets a number, and is shortened if the number needs the room.
- **A clip works exactly to its line** between its ends, to the millimeter, in saved stories too.
  Only the invented trenches' clips have a ripple, of up to 3 cm. So a verdict depends on the lines,
  marks, finds and clips, and never on how the sheet was typed.
- **A new deposit** takes the oldest layer that no clip lays, or else the newest. Its line joins
  that layer's first and last rows.
- **An edit is refused** if it leaves a find outside its layer, or removes a layer that a clip lays,
  or if another tab has changed the trench since the sheet was opened. A renamed or reordered layer
  keeps its clips, finds and marks. Creating, editing and deleting are each one Undo.
- **Download saves the whole trench,** with its marks, finds and stories. Opening that file adds a
  new trench. A file that breaks any of these rules is refused whole, and so is one with no story,
  an untitled story, a find that's listed twice, or a mark on a contact that no column has.

## Pasting finds

*Paste finds* takes 1 to 250 rows of a register, in any trench. A paste adds all of its new finds or
none, and is one Undo. It changes no wall, story or find that was already there.

- **A row has five cells:** what was found (1 to 40 characters), the earliest year it was made (1 to
  1700), its layer, meters along and height. The layer is one of this trench's, by name, ignoring
  case. Meters are read as on the sheet, to the millimeter.
- **A row with a tab is split at tabs,** and any other at commas. Spaces around a cell are dropped,
  and quotes mean nothing special. A row with nothing in any cell is blank. It's skipped, and isn't
  one of the 250, but counts when a message numbers the rows.
- **The place has to be in the row's layer.** No find may lie outside its layer, and the page won't
  guess which of the two is wrong, so such a row is refused. It's in its layer if the nearest 10 cm
  column has that layer at its height. A height on a boundary belongs to what's above it, so a find
  on the surface is refused.
- **In a measured trench, the lines count too.** A find is also in its layer if they put it there at
  its own place, and its nearest column has some of that layer. It's judged in that column. If the
  column has none, it's refused as too near the layer's end. Here too, a layer is absent where it's
  under 2 cm, and past the last column. Editing a trench and opening a file go by the same rule.
- **A find that's already recorded is skipped,** and so is one that an earlier row gave. Both count
  as "already recorded", and toward the 250. Two finds are the same if they have the same name,
  letter for letter, and the same year, layer and place. So a row that's been corrected is a new
  find, and the old one stays until it's removed. A paste that adds nothing makes no step to undo.
- **If any row can't be recorded, nothing is added.** The box keeps its text, and the message names
  the first such row and says why.

## The rules, and what's proved

The proofs hold for any clips, any year and any bedrock, so in every trench. They are about the
model, and not what is drawn from it.

1. **A cut removes only material that already existed.** Proved: all the soil that's lost was laid
   in an earlier year than the cut that took it, and that cut was a channel or wear clip which was
   running then. Each cut leaves the soil under it in place, and accounts for the full depth that
   it takes.
2. **Every surviving patch of soil belongs to exactly one depositing event.** Proved: each point of
   a column, from the rock up to the surface, is in exactly one patch. That patch was laid by a silt
   or bank clip of its own layer, while the clip ran, and it never lies on younger soil.
3. **A history is flagged whenever a layer was sealed before an object inside it could have been
   made.** Proved: a find is judged in the nearest soil of its layer, or the lower of two. It's
   reported as sealed too early just when another layer was laid over that soil before the find's
   date, even if that cover has since been cut away. The clips that laid and covered the soil are
   both blamed.

**These are proved too:**

- **Clips do their work.** A running clip spreads the work that it has left evenly over the years
  that it has left. By its last step it has reached its line, unless the bedrock stops a cut. No clip
  lays or cuts past its line.
- **A clip with no ripple** works, between its ends, to the very millimeter of a measured line that
  has the same two ends.
- **Faces.** In a story, a face is dug if the last cut to come down to it was a channel, worn if
  that was wear, and undisturbed if no cut did.
- **A measured wall** has a column for each 10 cm of its bedrock. Each line's height there is
  straight between its rows, to the nearest millimeter, with the face of the last row at or before
  it. Each layer fills from the ground up to its line, unless that's under 2 cm, and there's no
  other soil.
- **The record** lists each contact of its wall's columns once, as firm or doubtful. On a measured
  wall, one is doubtful just if it's marked so, or is unmarked and under 0.3 m. The only others are
  those that were found on the measured lines, which are listed once, and are never firm. Finding
  those is only tested.
- **The bedrock.** No story passes with a meter of a layer on the rock, unless the wall has that
  layer on the rock too.
- **The verdict.** A story passes just when all of these hold:
  - Every find had time to get into its layer, and every buried find is covered.
  - The story has every firm contact of the wall, and none of those the other way up.
  - Any contact that the record lacks is under a meter long.
- **Contradictions.** Each one that's reported is true of the story. A contact that the record lacks
  is always reported once it's a meter long: by itself, as a wrong face, or as a pair that's upside
  down. A doubtful contact is never reported as unrecorded.
- **Uncovered finds.** A buried find that had time to get in, and is left bare, is always reported:
  with the wall's next layer above it, or as that layer being missing. It points to the clip that
  laid its soil, every clip that lays that next layer, any cut that took a cover off that soil, and
  no other clip.
- **Blame.** A missing layer, a find with no soil, and two layers that never meet all point to every
  clip that lays those layers. The last also points to any clip that parts the two along a quarter
  of their firm contact, by lying between them, by cutting one away, or by lying against one
  where the other was never laid. The same goes for a layer that never meets the bedrock.
- **A typed year** becomes that end of its clip, to the nearest step that the timeline allows.
- **Your saved work.** Each trench keeps at least one story. Adding or removing a find changes no
  other find and no story. Changing or deleting one story leaves the rest alone.
- **Renaming a story** changes just its title and argument. It's refused, and changes nothing, just
  if those aren't the ones that it began with. That the box remembers them is only tested.
- **Your own trenches.** Each find always lies in its own layer, in its column or on the lines, and
  its column has some of that layer. Each deposit lays one of the trench's layers. A new or edited
  trench is accepted just if all that holds and no flaw is found on its sheet. A refusal changes
  nothing. An edit changes no story, find or other trench, and is refused if its trench has changed
  meanwhile. Deleting a trench takes its stories and finds, and no others.
- **A paste adds all of its new finds or none.** Proved: it changes no wall, story or find that was
  there, and a refusal changes nothing. It adds no find twice, and the number that it gives as added
  is right. Which finds count as new is only tested.
- **A register** can be read just if it has 1 to 250 rows that aren't blank, and each of those can
  be read. Each then gives one find, which lies in its layer. No bad row comes before the one that a
  refusal names. That all these finds go on to the record is only tested.
- **Pointing** names a find just if one is within reach, and no other in reach is nearer. The reach,
  the distance and the choice between two that are equally near are only tested.
- **Years and pins keep clear of each other.** Proved: each one that's shown has been checked against
  the others, and a year only gives way to one that's shown and is no earlier. The check for overlap
  is itself only tested. A year at the picture's edge counts as shown, even if it's cut off.

**Where the proofs stop.** They take as given the height of the invented bedrock, and of a clip's
line past its ends or in an invented trench. They're about calls that return, so they don't rule out
a panic, though indexes and ranges that aren't proved safe are checked at run time. So is whatever
is read from a file or the browser's storage: its years, places, rows and number of clips, that each
trench has a story, and that a measured trench's finds are in their layers.

**These are only tested:**

- A clip's slopes and ripple, that the page leaves the ripple out in a measured trench, and that a
  story builds the same section however its sheet was typed.
- Which of several overlapping clips lays or cuts each millimeter. Columns, seals, faces and finds
  are compared with a model that works a millimeter at a time, over the whole timeline.
- That a story which fails gets all its contradictions listed, apart from early sealings, uncovered
  finds and unrecorded contacts. That a wrong face is the one which the story has at the recorded
  place.
- The rest of the blame, such as the cuts that could have made a face or that reached the rock, and
  that no other clip is blamed. In each trench, one clip that's moved in time or is the wrong kind
  of cut gets blamed.
- That each invented trench's own story passes, and the areas and the percentage.
- Which layers touch on the measured lines. That's compared with a model that cuts the wall into
  slivers of 0.1 mm, to within a millimeter of height, and the limit of 10 cm has exact cases.
- Reading a line from typed rows, and finding a survey's flaws: its names, a layer with no soil, and
  stray marks. That a mark goes with its contact, and that a renamed or moved layer keeps its id.
- Splitting a pasted row, telling whether it's blank, reading its cells, and the reason that's given
  for refusing it. That a paste is one Undo.
- That every find has its marker, and that each pin finds room.
- That a find in an invented trench lies in its layer. *Record a find* takes the layer from the wall,
  and a paste is read against that wall, but a notebook that was edited by hand isn't checked.
- That the page gives the rules the open story, its finished wall and all of its trench's finds.
- All that the page draws and says, and dragging, Undo, saving and reading back, two tabs at once
  and story and trench files.

## Other things that you'd notice

- Time runs from 700 to 1700 in steps of five years. A wall is in columns that are 10 cm apart, and
  is stretched to fill the picture. So heights are drawn 1.6 times too large on the invented walls,
  which are 24 m long, and too small on a wall of under 15 m.
- A handle whose end of the line is past the wall's end waits at the picture's edge.
- Going from the latest find to the earliest, a year that would overlap one already shown is left
  out. Of two from one year, the one recorded first goes first. Every find keeps its marker.
- Of the finds within reach of the pointer or the arrow keys, the one whose marker's middle is
  nearest on the picture is named. Of two that are equally near, it's the one recorded last. At the
  wall's very ends a marker is drawn a little inside, and is reached from there too.
- In a sentence, a layer's name is in lower case, unless it has a capital after its first character,
  as "SU 104" and "104B" do.
- A pin that would hide another, or a year, stands aside on a thread. If the picture is full, the
  last pins only show when their contradiction is singled out.
- A channel whose name has the word "flood" is shown as water, with no laborers. It cuts like any
  other.
- A deposit builds up to its line, and a cut goes down to its line. If the ground is already past
  the line, the clip does nothing. Bedrock isn't soil, and can't be cut.
- **A clip goes on past its ends,** in every trench, until it meets the ground. A deposit falls away
  there, and a cut's sides rise, gently at first.

  | Past its end | 0.5 m | 1 m | 2 m | Each further meter, at most |
  |-|-|-|-|-|
  | Silt is lower by | 6 cm | 20 cm | 52 cm | 35 cm |
  | A bank is lower by | 10 cm | 31 cm | 82 cm | 55 cm |
  | A channel is higher by | 16 cm | 51 cm | 134 cm | 90 cm |
  | Wear is higher by | 4 cm | 12 cm | 33 cm | 22 cm |

- Clips can overlap. Within a step the cuts go first, and then the deposits, in the order in which
  they were added. So two deposits that run together are interleaved.
- A contact also records whether the lower layer's face was undisturbed, dug or worn.
- The percentage of the wall that a story matches is for interest, and isn't part of the verdict.
- A story holds up to 40 clips. In an invented trench, your own finds can rule out even the trench's
  own story.
- A change in another tab clears this tab's Undo. A tab that slept through one catches up at its
  next edit, and refuses that edit if the same story, or its trench, was changed.
- *Rename…* is refused if another tab has changed the story's title or argument since the box was
  opened, and the box keeps its text. A change to the clips doesn't stop it, and is kept, even in a
  tab that slept through that change.
- A field is saved on Enter or when it's left, and a clip's name when the page closes too. A click
  that leaves a field saves it, and then acts on what was pressed. If the entry removes the
  contradiction that was pressed, none is singled out.
- A year or a length that can't be read changes nothing, and its field shows the clip's own again.

## Limits

- **A deposit seals finds past the end of its line,** since it slopes away as the table above shows.
  A floor 30 cm thick, laid as silt, reaches 1.3 m past each end, and is blamed for what it seals.
- **A layer that lies wholly between two columns is refused,** with a message that it "has no soil"
  and must be 2 cm above the ground. The real reason is that it's too narrow.
- **A contact's length is counted in whole columns.** So a layer from 4 to 4.2 m along is listed as
  0.3 m long, and counts as firm.
- **A find that's exactly on the surface is refused,** and stops its whole paste.
- **A corrected row leaves its mistake in the record,** with no warning. After a reload, wrong finds
  can only be removed one at a time.
- **In an invented trench, a story's file doesn't carry your own finds.** So a friend may get another
  verdict from it, and neither of you is told.
- **An unsaved sheet is easy to lose.** Escape asks first, but Cancel and a reload don't, and a
  removed layer's rows can't be brought back on the sheet. A click outside *Paste finds* or
  *Rename…* closes that box, with its text.
- **A clip's fields take centimeters.** A level of 0.875 is dropped without a word. An end that's
  typed past the other stops at it, and a year that's typed past the other end moves the clip.
- **A notebook that can't be read is overwritten by the next change,** own trenches and all, and Undo
  doesn't bring it back. Until then the page says so, shows the original stories, and offers the
  saved text as a download. It can't open that file again.
- **A browser that's killed** can lose the last minute of changes.
- **A low find's year is cut off** by the picture's edge, in part at 0.2 m up and wholly at 0.1 m, or
  from about 0.3 m on a phone. It can still crowd out another year.
- **Only A to Z are put in lower case** in a sentence, so "Épandage" and "Глина" keep their capitals.
- **Many contradictions are slow.** A trench has no limit on its finds, and each that contradicts a
  story has its own card and pin. A few hundred fill the picture, and slow an edit to about a tenth
  of a second. With 3,000, a paste takes 4 s and an edit up to 3 s.
- **Long deposits that run together are slow,** at 2.5 s for an edit if 20 run from 700 to 1700. In a
  notebook with 30 of the largest trenches, any edit takes 0.4 s.

## The code

| In site/src | |
|-|-|
| rules/ | The model and its claims. Start at clips, and go on to column, section, finds and verdict. A measured trench is in survey, profiles, sides, rows and flaws, and pasted finds are read in register. For the tests, sketches generates clips, surveys generates trenches, and grains is the slow model. |
| trenches/ | The three invented trenches, with their finds and stories, and what any trench gives the page. |
| drawing/, wording/ | Plain functions from a section to SVG paths and to sentences. |
| state/ | The saved notebook, the sheet, files, the selection and its drag, the playhead and the shortcuts. |
| views/ | The markup, with a style sheet beside each file that needs one. |

The page uses Stet's look, icons, tabs, menus, dialogs, toasts, tooltips, shortcuts, file button,
data table, sortable list and undo. It leaves these parts:

- **extra/sortable** orders the sheet's layers, but not the clips, which have a year and a length,
  and can overlap.
- **extra/data_table/grid** edits cells in rows that are already there. A line or a register is typed
  or pasted as text, with separators of its own, and a refused one has to stay as it was typed.
- **widgets/range_slider** has two thumbs, but no way to move the whole range, or to cancel a drag.
- **extra/zoomable** takes drags and the arrow keys for panning, and the wall needs its drags for
  the clips' lines.
- **extra/panes** isn't needed, since the picture and the timeline set their own heights.
- **widgets/tooltips** belong to an element, so the label that follows the pointer across one layer
  is drawn by hand.
