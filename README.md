# How the Layers Formed

A trench has been cut through an old temple reservoir, and its excavators disagree about how the
layers formed. Each of their stories is a timeline of clips: silt settles, a bank is raised, a
channel is dug, a surface wears away. This page builds the cross section from the clips, holds it
against the recorded contacts and dated finds, and points to the clips that contradict them.

- **Play or scrub** to watch the wall form. Point at soil to see when it was laid and sealed.
- **Drag a clip,** or one of its ends, until the story fits. Select it to drag its line on the wall.
- **Click a contradiction** to single out its place and its clips. *As found* shows the recorded
  wall, and *Compare* hatches what differs.
- **The Story menu** starts a story from bare rock, downloads one for a friend, or shows one that
  fits. *Record a find* adds evidence of your own. The `?` key opens the help.

There are three trenches, each with three rival stories. The site and its finds are invented. Your
work is saved in the browser, and there's no server.

The page is written in Stet, whose pages are experimental. It has only been tried in Chromium.

    stet run --watch    # serves it at http://127.0.0.1:8080
    stet prove          # proves the claims
    stet test           # runs the tests, some of them in Chromium
    stet release        # writes the site to site/dist

## Open questions

SPEC.md leaves these open. This is what the page does today.

- **When is a layer sealed?** When another layer first covers it, in the find's own column. Until
  then an object could be trodden in, even after the layer's clip has ended. A cut that later lays
  the soil bare doesn't unseal it. An object that's made in the very year of the sealing passes.
- **What if the story has a find's layer at another height?** The nearest soil of that layer in the
  find's column is judged. If there's none, that's a contradiction too. Of two beds that are equally
  near, the lower is judged. It was sealed no later, so a tie never lets a story off.
- **What about a contact that nobody recorded?** It's a contradiction once it's a meter long. All its
  stretches are added up, even where interleaved layers put one above another.

## The rules, and what's proved

The proofs hold for any clips and any year. They are about the model, and not what is drawn from it.

1. **A cut removes only material that already existed.** Proved: all the soil that's lost was laid
   in an earlier year than the cut that took it, and that cut was a channel or wear clip which was
   running then. Each cut leaves the soil under it in place, and accounts for the full depth that
   it takes.
2. **Every surviving patch of soil belongs to exactly one depositing event.** Proved: each point of
   a column, from the rock up to the surface, is in exactly one patch. That patch was laid by a silt
   or bank clip of its own layer, while the clip ran, and it never lies on younger soil.
3. **A history is flagged whenever a layer was sealed before an object inside it could have been
   made.** Proved: laying soil seals all the open soil of another layer under it, and a cut changes
   no seal. A find is reported as sealed too early just when its soil's seal is earlier than its
   date, and the clips that laid and covered that soil are both blamed. No find is accepted under
   soil of another layer that was laid before the find was made.

It's also proved that a story which passes has every recorded contact, and has none of them the
other way up, and that each trench always keeps at least one story.

**These are only tested:**

- How much a clip lays or cuts in each step, against a model that works a millimeter at a time.
- That a good story passes. Each trench's own story does.
- Unrecorded contacts, the blame for anything but an early sealing, the areas and the percentage.
- All that the page draws and says, and dragging, Undo, saving, two tabs at once and story files.

## Other things that you'd notice

- Time runs from 700 to 1700 in steps of five years. The wall is 24 m long, in columns that are
  10 cm apart, and its heights are drawn 1.6 times too large.
- A deposit builds up to its line, and a cut goes down to its line. If the ground is already past
  the line, the clip does nothing. Bedrock isn't soil, and can't be cut.
- Clips can overlap. Within a step the cuts go first, and then the deposits, in the order in which
  they were added. So two deposits that run together are interleaved.
- A contact also records whether the lower layer's face was undisturbed, dug or worn.
- The percentage of the wall that a story matches is for interest, and isn't part of the verdict.
- A story holds up to 40 clips. Its file doesn't carry your own finds, and those can rule out even
  the trench's own story.
- A change in another tab clears this tab's Undo.

## The code

| In site/src | |
|-|-|
| rules/ | The model and its claims. Start at clips, and go on to column, section, finds and verdict. |
| trenches/ | The three trenches, with their finds and stories. |
| drawing/, wording/ | Plain functions from a section to SVG paths and to sentences. |
| state/ | The saved notebook, the selection and its drag, the playhead and the shortcuts. |
| views/ | The markup, with a style sheet beside each file that needs one. |

The page uses Stet's look, icons, tabs, menus, dialogs, toasts, tooltips, shortcuts, file button,
data table and undo. It leaves these parts:

- **extra/sortable** puts rows in order, but a clip has a year and a length, and can overlap another.
- **widgets/range_slider** has two thumbs, but no way to move the whole range, or to cancel a drag.
- **extra/zoomable** takes drags and the arrow keys for panning, and the wall needs its drags for
  the clips' lines.
- **extra/panes** isn't needed, since the picture and the timeline set their own heights.
- **widgets/tooltips** belong to an element, so the label that follows the pointer across one layer
  is drawn by hand.
