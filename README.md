# How the Layers Formed

This web page helps excavators test their stories of how the soil in a trench came to be there. You
arrange a story on a timeline, and the page builds the cross section that the story would leave. It
then compares that with the trench wall as it was found, and points to the events that contradict
the evidence.

- A **layer** is one body of soil on the wall, such as a bed of clay or the fill of a ditch.
- A **contact** is where one layer lies directly on another, or on the bedrock.
- A **find** is an object that was dug out of a layer. It has a place on the wall, and the earliest
  year in which it could have been made.
- A **clip** is one event in a story, with its years and a line on the wall. Silt and banks are
  *deposits*, which build a layer up to their line. Channels and wear are *cuts*, which take the
  ground down to theirs.

The page comes with three invented trenches at an old temple reservoir, and each has three rival
stories. You can also enter a trench that you measured yourself. Your work is saved in the browser,
and there's no server.

## Starting it

You need Stet, and Node 22.15 or later. Run this in the project's folder, and then open
http://127.0.0.1:8080 in a browser.

    stet run --watch

`stet test` runs the tests, some of them in Chromium, and `stet prove` proves the claims.
`stet release` writes the site to site/dist. Stet's pages are experimental, and this one has only
been tried in Chromium.

## An example

This trench has topsoil over clay, and a coin shows that the first story told of it is wrong.

1. Choose **New trench**, and give it the title `Pond`. Each row of a line is a distance along the
   wall and a height, in meters. Enter these rows as the bedrock's line.

       0, 0.5
       12, 0.5

   Name the first layer `Clay`, and enter these rows as its top.

       0, 1
       12, 1

   Choose **Add a layer**, name it `Topsoil`, and enter these rows.

       0, 2
       12, 2

   The sheet lists two contacts, "Topsoil lies on Clay" and "Clay lies on Bedrock". Choose **Save**.
   The new story has no clips, so the page says that both layers are missing.

2. Choose **Add a clip** and then **Silt settles**, and do that a second time. The timeline now has
   "Clay settles" in 700–800 and "Topsoil settles" in 800–900. The page says "This story fits the
   evidence".

3. Choose **Paste finds**, enter this row, and choose **Add to the record**. It describes a coin that
   was made in 890 or later, and was found in the clay, 6 m along and 0.8 m up.

       Coin, 890, Clay, 6, 0.8

   The page now gives this contradiction, and blames both clips.

   > **Clay is sealed 90 years too soon**
   >
   > Coin, found inside it, can’t have been made before 890. This story covers that soil in 800.

4. Click the clip "Topsoil settles", type `900` in its **From** field, and press Enter. The clip moves
   to 900–1000. The clay now lies open long enough for the coin to be dropped in it, so the story
   fits again.

## What is proved, and what is only tested

The three rules of SPEC.md are proved, for any clips, any year and any bedrock.

1. **A cut removes only material that already existed.** All the soil that's lost was laid in an
   earlier year than the cut that took it, and that cut was a channel or wear clip which was running
   then. Each cut leaves the soil under it in place, and accounts for the full depth that it takes.
2. **Every surviving patch of soil belongs to exactly one depositing event.** Each point from the
   rock up to the surface is in exactly one patch. That patch was laid by a silt or bank clip of its
   own layer, while the clip ran, and it never lies on younger soil.
3. **A history is flagged whenever a layer was sealed before an object inside it could have been
   made.** A find is reported as sealed too early just when another layer was laid over its soil
   before the find's date, even if that cover has since been cut away. The clips that laid and
   covered the soil are both blamed.

It's also proved that a story passes just when it agrees with the finds and the contacts, and that
each contradiction is true of the story. So are the way that a measured wall is filled from its
lines, and that a paste, a rename or an edit of a trench changes nothing if it's refused.

The proofs are about the model. All that the page draws and says is only tested, and so is its
giving the rules the open story, that story's finished wall and all of its trench's finds. Dragging,
Undo, saving and reading back, files and two tabs at once are only tested too. Each section of the
rules below ends with the details.

The proofs take as given the height of the invented bedrock, and of a clip's line past its ends or
in an invented trench. They're about calls that return, so they don't rule out a panic, though
indexes and ranges that aren't proved safe are checked at run time.

## Using the page

- **Play or scrub** to watch the wall form. Point at soil, with the mouse or the arrow keys, to see
  when it was laid and sealed.
- **Drag a clip,** or one of its ends, until the story fits. Select it to drag its line on the wall.
- **Click a contradiction** to single out its place and its clips. *As found* shows the recorded
  wall, and *Compare* hatches what differs.
- **The Story menu** starts a story from bare rock, downloads one for a friend, or shows one that
  fits. The `?` key opens the help.
- **Record a find** adds evidence of your own, and *Paste finds* adds it from a spreadsheet. The
  invented trenches and their own finds can't be changed, but your finds can rule out even such a
  trench's own story.

## The rules

### Clips

- **Time runs from 700 to 1700** in steps of five years, and a wall is in columns that are 10 cm
  apart. A story holds up to 40 clips.
- **A deposit builds up to its line, and a cut goes down to its line.** If the ground is already past
  the line, the clip does nothing. Bedrock isn't soil, and can't be cut.
- **In a measured trench, a clip works exactly to its line** between its ends, to the millimeter, in
  saved stories too. Only the invented trenches' clips have a ripple, of up to 3 cm. So a verdict
  depends on the lines, marks, finds and clips, and never on how the sheet was typed.
- **A clip goes on past its ends,** in every trench, until it meets the ground. A deposit falls away
  there, and a cut's sides rise, gently at first. So a floor 30 cm thick, laid as silt, reaches 1.3 m
  past each end, and is blamed for the finds that it seals there.

  | Past its end | 0.5 m | 1 m | 2 m | Each further meter, at most |
  |-|-|-|-|-|
  | Silt is lower by | 6 cm | 20 cm | 52 cm | 35 cm |
  | A bank is lower by | 10 cm | 31 cm | 82 cm | 55 cm |
  | A channel is higher by | 16 cm | 51 cm | 134 cm | 90 cm |
  | Wear is higher by | 4 cm | 12 cm | 33 cm | 22 cm |

- **Clips can overlap.** Within a step the cuts go first, and then the deposits, in the order in which
  they were added. So two deposits that run together are interleaved.
- **A new deposit in a measured trench** takes the oldest layer that no clip lays, or else the newest.
  Its line joins that layer's first and last rows.
- **A field is saved** on Enter or when it's left, and a clip's name when the page closes too. A click
  that leaves a field saves it, and then acts on what was pressed. If the entry removes the
  contradiction that was pressed, none is singled out. A year or a length that can't be read changes
  nothing, and its field shows the clip's own again.

**Proved:** A running clip spreads the work that it has left evenly over the years that it has left.
By its last step it has reached its line, unless the bedrock stops a cut, and no clip lays or cuts
past its line. Between its ends, a clip with no ripple works to the very millimeter of a measured
line that has the same two ends. A face is dug if the last cut to come down to it was a channel,
worn if that was wear, and undisturbed if no cut did. A typed year becomes that end of its clip, to
the nearest step that the timeline allows.

**Only tested:** The slopes and the ripple, and that a story builds the same section however its sheet
was typed. That the page leaves the ripple out in a measured trench and keeps it in an invented one:
in the verdict, in each story's tab and in the picture of any year. Which of several overlapping
clips lays or cuts each millimeter: columns, seals, faces and finds are compared with a model that
works a millimeter at a time, over the whole timeline.

### A measured trench

*New trench* opens a sheet for a title, the bedrock's line, and 1 to 20 layers, oldest first. Each
layer has a name, a color, a texture and the line of its top.

- **A line is 2 to 250 rows:** meters along (0 to 24, always rising), height (0 to 5) and, for a
  layer, "dug" or "worn" if its face is. Commas, tabs or spaces separate them. Numbers are rounded
  to the millimeter. A blank row is skipped, but counts when a message numbers the rows.
- **The bedrock starts at 0, and its last row ends the wall,** at 2 m or more. The wall's last
  column is the last whole 10 cm. Lines may run past it, but no soil there is drawn, counted or
  judged. Stories are built on this rock.
- **A layer fills from the ground up to its line,** in each column that the line reaches, unless
  that's less than 2 cm. A line runs straight between its rows, and a column takes the face of the
  last row at or before it. Where a rule goes by *the measured lines*, they're read in this same way
  at every place between the columns too.
- **Saving is refused** for a bad row, a layer with no soil, a name or title that's blank or over 40
  characters, or a layer's name that repeats another's or "Bedrock", ignoring case. A title that's
  taken gets a number, and is shortened if the number needs the room.
- **An edit is refused** if a find would no longer lie in its layer, or if it removes a layer that a
  clip lays, or if another tab has changed the trench since the sheet was opened. A renamed or
  reordered layer keeps its clips, finds and marks. Creating, editing and deleting are each one Undo.

**Proved:** The wall has a column for each 10 cm of its bedrock, which is filled as above, to the
nearest millimeter, and has no other soil. Each deposit in a story lays one of the trench's layers.
A new or edited trench is accepted just if it has those layers, its finds lie in theirs and no flaw
is found on its sheet, except that an edit is refused if its trench has changed meanwhile. A refusal
changes nothing. An edit changes no story, find or other trench. Deleting a trench takes its stories
and finds, and no others.

**Only tested:** Reading a line from typed rows, and finding a sheet's flaws: its names, a layer with
no soil, and stray marks. That a renamed or moved layer keeps its id.

### Contacts

- **A contact has a face,** which says whether the lower layer's top was undisturbed, dug or worn.
  Lying directly on the bedrock is a contact, with just one kind of face. Bare rock isn't one.
- **Its length** is that of all its stretches added up, even where interleaved layers put one above
  another.
- **A contact is firm or doubtful.** In a measured trench it's doubtful if it's marked so on the
  sheet, or is unmarked and under 0.3 m. A story may have it at any length, and is otherwise judged
  as if it weren't recorded. A find under it is still buried. A mark is dropped when the sheet is
  saved with no column that has its contact.
- **Two layers that touch on the measured lines** have a contact too, if that's for at least 10 cm
  of height in all, even between columns or at a line's upright end. The later layer lies on the
  earlier, with the face that the earlier one's line has there. If no column has that contact, it's
  listed last and without a length, is always doubtful, and takes no mark. The bedrock isn't a
  layer, so its contacts come only from the columns.

**Proved:** The record lists each contact of its wall's columns once, with its length, as firm or
doubtful by the rule above. The only others are those that were found on the measured lines, which
are listed once, and are never firm.

**Only tested:** That a mark goes with its contact. Which layers touch on the measured lines: that's
compared with a model that cuts the wall into slivers of 0.1 mm, to within a millimeter of height,
and the limit of 10 cm has exact cases.

### Where a find may lie

No find may lie outside its layer. Pasting, editing a trench and opening a file all go by this rule,
and *Record a find* takes the layer from the wall.

- **A find is in its layer** if the nearest column has that layer at its height. A height on a
  boundary belongs to what's above it, so a find on the surface is refused. So is one past the last
  column.
- **In a measured trench, the lines count too.** A find is also in its layer if they put it there at
  its own place, and its nearest column has some of that layer. It's judged in that column. If the
  column has none, it's refused as too near the layer's end.

**Proved:** The check accepts just those places, and tells "too near the end" from "outside" as
above. Each find in a measured trench always lies in its layer, and its column has some of that
layer.

**Only tested:** That a find in an invented trench lies in its layer. A notebook that was edited by
hand isn't checked for that.

### Dating a find

- **A find may be older than the timeline.** Its year is from 1 to 1700.
- **The nearest soil of its layer is judged,** in the find's column of the story's wall. If there's
  none, that's a contradiction. Of two beds that are equally near, the lower is judged.
- **Soil is sealed when another layer first covers it,** in that column. Until then an object could
  be trodden in, even after the layer's clip has ended. A cut that later lays the soil bare doesn't
  unseal it. An object that's made in the very year of the sealing passes.
- **A buried find has to end up covered.** A find, even a visitor's own, is buried if the recorded
  wall has another layer above the find's soil, in its column. The finished story then needs some
  other layer, whichever it is, above the soil that's judged. Otherwise the find is "left
  uncovered", even if its cover was cut away. A find that's sealed too soon, or has no soil, gets
  only that report. If the story has none of the wall's next layer anywhere, "is missing" stands for
  both.

**Proved:** Which soil is judged, and when it's sealed too early, as in SPEC.md's third rule. A
buried find that had time to get in, and is left bare, is always reported: with the wall's next
layer above it, or as that layer being missing.

### The verdict, and blame

A story passes just when all of these hold. The percentage of the wall that it matches is for
interest, and isn't part of the verdict.

- Every find had time to get into its layer, and every buried find is covered.
- The story has every firm contact of the wall, anywhere along it, and none of those the other way
  up.
- Any contact that the record lacks is under a meter long.

Each contradiction points to the clips that brought it about.

- **An uncovered find** points to the clip that laid its soil, every clip that lays the wall's next
  layer, any cut that took a cover off that soil, and no other clip.
- **A missing layer, a find with no soil, and two layers that never meet** all point to every clip
  that lays those layers. The last also points to any clip that parts the two along a quarter of
  their firm contact, by lying between them, by cutting one away, or by lying against one where the
  other was never laid. The same goes for a layer that never meets the bedrock.
- **A layer that shouldn't be on the rock** points to the clips that laid that soil, and to any cut
  that reached the rock there.
- **Blame may miss a misplaced line.** A cut is blamed for a face that it failed to make only if it
  comes within 0.9 m of it, and a deposit isn't blamed for a contact that it failed to prevent, or
  for leaving another layer no room at all.

**Proved:** When a story passes, and the first two kinds of blame. No story passes with a meter of a
layer on the rock, unless the wall has that layer on the rock too. Each contradiction that's reported
is true of the story. A contact that the record lacks is always reported once it's a meter long: by
itself, as a wrong face, or as a pair that's upside down. A doubtful contact is never reported as
unrecorded.

**Only tested:** That a story which fails gets all its contradictions listed, apart from early
sealings, uncovered finds and unrecorded contacts. That a wrong face is the one which the story has
at the recorded place. The rest of the blame, and that no other clip is blamed: in each invented
trench, one clip that's moved in time or is the wrong kind of cut gets blamed. That each invented
trench's own story passes, and the areas and the percentage.

### Pasting finds

*Paste finds* takes 1 to 250 rows of a register, in any trench. A paste adds all of its new finds or
none, and is one Undo.

- **A row has five cells:** what was found (1 to 40 characters), the earliest year it was made, its
  layer, meters along and height. The layer is one of this trench's, by name, ignoring case. Meters
  are read as on the sheet, to the millimeter.
- **A row with a tab is split at tabs,** and any other at commas. Spaces around a cell are dropped,
  and quotes mean nothing special. A row with nothing in any cell is blank. It's skipped, and isn't
  one of the 250, but counts when a message numbers the rows.
- **A find that's already recorded is skipped,** and so is one that an earlier row gave. Both count
  as "already recorded", and toward the 250. Two finds are the same if they have the same name,
  letter for letter, and the same year, layer and place. A paste that adds nothing makes no step to
  undo.
- **If any row can't be recorded, nothing is added.** That includes a row whose place isn't in its
  layer, since the page won't guess which of the two is wrong. The box keeps its text, and the
  message names the first such row and says why.

**Proved:** A register can be read just if it has 1 to 250 rows that aren't blank, and each of those
can be read. Each then gives one find, which lies in its layer. No bad row comes before the one that
a refusal names. A paste changes no wall, story or find that was there, and a refusal changes
nothing. It adds no find twice, and the number that it gives as added is right.

**Only tested:** Splitting a row, telling whether it's blank, reading its cells, and the reason that's
given for refusing it. That all of a register's finds go on to the record, which of them count as
new, and that a paste is one Undo.

### Saved work, files and tabs

- **Renaming a story** changes just its title and argument. It's refused if another tab has changed
  either since the box was opened, and the box keeps its text. A change to the clips doesn't stop it,
  and is kept, even in a tab that slept through that change.
- **A change in another tab** clears this tab's Undo. A tab that slept through one catches up at its
  next edit, and refuses that edit if the same story, or its trench, was changed. Removing a find
  and opening a file aren't refused for that, since they rest on neither.
- **In a measured trench, Download saves all of it,** with its marks, finds and stories. Opening that
  file adds a new trench. A file that breaks any of the rules above is refused whole, and so is one
  with no story, an untitled story, a find that's listed twice, or a mark on a contact that no column
  has.

**Proved:** Each trench keeps at least one story. Adding or removing a find changes no other find and
no story. Changing or deleting one story leaves the rest alone. A rename changes nothing but those
words, and is refused, changing nothing, just if they aren't the ones that it began with.

**Only tested:** That the box remembers those words.

**Checked at run time:** Whatever is read from a file or the browser's storage: its years, places,
rows and number of clips, that each trench has a story, and that a measured trench's finds are in
their layers.

### The picture and its words

- **A wall is stretched to fill the picture.** So heights are drawn 1.6 times too large on the
  invented walls, which are 24 m long, and too small on a wall of under 15 m. A handle whose end of
  the line is past the wall's end waits at the picture's edge.
- **Every find has a marker, but not always a year.** Going from the latest find to the earliest, a
  year that would overlap one already shown is left out. Of two from one year, the one recorded
  first goes first.
- **A pin** that would hide another, or a year, stands aside on a thread. If the picture is full, the
  last pins only show when their contradiction is singled out.
- **Pointing names the find** whose marker's middle is nearest on the picture, of those within reach
  of the pointer or the arrow keys. Of two that are equally near, it's the one recorded last. At the
  wall's very ends a marker is drawn a little inside, and is reached from there too.
- **A channel whose name has the word "flood"** is shown as water, with no laborers. It cuts like any
  other.
- **In a sentence, a layer's name is in lower case,** unless it has a capital after its first
  character, as "SU 104" and "104B" do.

**Proved:** Pointing names a find just if one is within reach, and no other in reach is nearer. Each
year and pin that's shown has been checked against the others, and a year only gives way to one
that's shown and is no earlier. A year at the picture's edge counts as shown, even if it's cut off.

**Only tested:** The reach, the distance and the choice between two finds that are equally near. The
check for overlap, that every find has its marker, and that each pin finds room.

## Limits

- **A layer that lies wholly between two columns is refused,** with a message that it "has no soil"
  and must be 2 cm above the ground. The real reason is that it's too narrow.
- **A contact's length is counted in whole columns.** So a layer from 4 to 4.2 m along is listed as
  0.3 m long, and counts as firm.
- **A corrected row is a new find,** and leaves its mistake in the record, with no warning, until
  that's removed. After a reload, wrong finds can only be removed one at a time.
- **In an invented trench, a story's file doesn't carry your own finds.** So a friend may get another
  verdict from it, and neither of you is told.
- **An unsaved sheet is easy to lose.** Escape asks first, but Cancel and a reload don't, and a
  removed layer's rows can't be brought back on the sheet. A click outside *Paste finds* or
  *Rename…* closes that box, with its text.
- **A clip's fields take centimeters.** A level of 0.875 is dropped without a word. An end that's
  typed past the other stops at it, and a year that's typed past the other end moves the clip.
- **A notebook that can't be read is overwritten by the next change,** own trenches and all, and Undo
  doesn't bring it back. Until then the page says so, shows the original stories, and offers the
  saved text as a download. It can't open that file again.
- **A browser that's killed** can lose the last minute of changes.
- **A low find's year is cut off** by the picture's edge, in part at 0.2 m up and wholly at 0.1 m, or
  from about 0.3 m on a phone. It can still crowd out another year.
- **Only A to Z are put in lower case** in a sentence, so "Épandage" and "Глина" keep their capitals.
- **Many contradictions are slow.** A trench has no limit on its finds, and each that contradicts a
  story has its own card and pin. A few hundred fill the picture, and slow an edit to about a tenth
  of a second. With 3,000, a paste takes 4 s and an edit up to 3 s.
- **Long deposits that run together are slow,** at 2.5 s for an edit if 20 run from 700 to 1700. In a
  notebook with 30 of the largest trenches, any edit takes 0.4 s.

Two of the rules above can surprise you as well: a deposit [seals finds past its ends](#clips), and
a find that's [exactly on the surface](#where-a-find-may-lie) stops its whole paste.

## The code

| In site/src | |
|-|-|
| rules/ | The model and its claims. Start at clips, and go on to column, section, finds, records and verdict. A measured trench is in survey, profiles, sides, rows and flaws. Where a find may lie is in placing, and pasted finds are read in register. |
| trenches/ | The three invented trenches, with their finds and stories, and what any trench gives the page. |
| drawing/, wording/ | Plain functions from a section to SVG paths and places on the picture, and to sentences. |
| state/ | The notebook is all that's saved, and has a part for each kind of change. The desk saves it, undoes changes and keeps up with other tabs. Here too are the sheet, files, the selection and its drag, the playhead and the shortcuts. |
| views/ | The markup, with a style sheet beside each file that needs one. |
| measured/ | Page tests of measured trenches, which span several modules. |

Other tests are beside their modules. The page tests share three files of helpers: reading.tests
reads the page, acting.tests clicks and types, and entering.tests enters trenches and finds. In
rules/, sketches.tests generates clips, and surveys.tests generates trenches.

The spec functions in rules/progress.stet, and the slow models in grains.tests, sides.tests and
survey.tests, look like copies of the code that they check. Keep them separate from it, or one slip
would change both.

Code that builds a section or finds a clip's target has to pass on its trench's `Finish`, and no
claim checks that the page does. Test it with a channel or wear, as measured/exact_cuts.tests does,
since a measured layer's deposit has no ripple even where one is asked for.

The page uses Stet's look, icons, tabs, menus, dialogs, toasts, tooltips, shortcuts, file button,
data table, sortable list and undo. It leaves these parts:

- **extra/sortable** orders the sheet's layers, but not the clips, which have a year and a length,
  and can overlap.
- **extra/data_table/grid** edits cells in rows that are already there. A line or a register is typed
  or pasted as text, with separators of its own, and a refused one has to stay as it was typed.
- **widgets/range_slider** has two thumbs, but no way to move the whole range, or to cancel a drag.
- **extra/zoomable** takes drags and the arrow keys for panning, and the wall needs its drags for
  the clips' lines.
- **extra/panes** isn't needed, since the picture and the timeline set their own heights.
- **widgets/tooltips** belong to an element, so the label that follows the pointer across one layer
  is drawn by hand.
