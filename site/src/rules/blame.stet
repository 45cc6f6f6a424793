// Traces a contradiction back to the clips that brought it about.
import ./column { Column, Patch }
import ./contacts { Contact, Pair, Touch }
import ./finds { Find }
import ./layers { Layer }
import ./lists { without_repeats }
import ./measures { column_spacing }
import ./records { Record }
import ./section { Section }
import ./verdict { Problem }

// A cut that comes within this distance of a recorded face may have been meant to make it.
const near_miss = 900

// Returns the clips to look at, in the order of their starts.
pub fn culprits(problem: Problem, story: Section, record: Record) -> List<Size> {
  // A layer that was sealed too early points to the clip that laid it and the one that covered it.
  claim if problem is :sealed_early(_, host, seal) {
    result.has(host.laid.clip) and result.has(seal.clip)
  }

  // A find that's left uncovered points to the clip that laid its soil, to those that lay the layer
  // that should cover it, to any cut that took a cover off it, and to no other.
  claim if problem is :uncovered(find, host, cover) {
    every clip: Size {
      result.has(clip)
        == (clip == host.laid.clip
          or deposits(clip, cover, story)
          or uncovers(clip, host, story.columns[find.at.column()]))
    }
  }

  // Two layers that never meet point to any clip that parts them along a quarter of their contact.
  claim if problem is :apart(pair) {
    every clip: Size {
      not parts_a_quarter(clip, pair, story, record) or result.has(clip)
    }
  }

  // A layer that isn't where it should be points to every clip that lays it.
  claim every clip: Size {
    is_own = match problem {
      :adrift(find) => deposits(clip, find.layer, story)
      :missing(layer) => deposits(clip, layer, story)
      :apart(pair) => deposits(clip, pair.upper, story) or deposits(clip, pair.lower, story)
      else => false
    }

    not is_own or result.has(clip)
  }

  claim lists.has_no_repeats(result)
  claim every i in 1..result.size {
    story.clips[result[i - 1]].span.start <= story.clips[result[i]].span.start
  }

  clips: List<Size> = match problem {
    :sealed_early(_, host, seal) => [host.laid.clip, seal.clip]
    :uncovered(find, host, cover) => [host.laid.clip]
      + depositors(story, cover)
      + uncoverers(story.columns[find.at.column()], host)
    :adrift(find) => displacers(find, story)
    :missing(layer) => losers(layer, story, record)
    :reversed(pair) => offenders(problem, story) + cuts_between(pair, story, record)
    :other_face(contact, _) => offenders(problem, story) + likely_cuts(contact, story, record)
    :apart(pair) => parters(pair, story, record) + cuts_between(pair, story, record)
    :unrecorded(_) => offenders(problem, story)
  }

  without_repeats(clips).sorted_by(clip => story.clips[clip].span.start)
}

// Where the story has a contact that the problem is about.
pub fn offending_touches(problem: Problem, story: Section) -> List<Touch> {
  contacts.touches_in(story.columns).filter(touch => match problem {
    :reversed(pair) => touch.contact().joins(pair.lower, pair.upper)
    :other_face(contact, face) => touch.contact() == Contact { ..contact, face }
    :unrecorded(contact) => touch.contact() == contact
    else => false
  })
}

fn offenders(problem: Problem, story: Section) -> List<Size> {
  offending_touches(problem, story).flat_map(touch => makers(touch, story.columns[touch.column]))
}

fn makers(touch: Touch, column: Column) -> List<Size> {
  lower = touch.lower else return [touch.upper.laid.clip] + cuts_to_the_rock(column)
  var clips: List<Size> = [lower.laid.clip, touch.upper.laid.clip]
  if lower.scar is some(cut) { clips.push(cut.clip) }
  clips
}

fn cuts_to_the_rock(column: Column) -> List<Size> {
  column.losses.filter(loss => loss.bottom == column.rock).map(loss => loss.cut.clip)
}

// As in a contact, none is the bedrock, which no clip lays.
fn depositors(story: Section, layer: Layer?) -> List<Size> {
  claim every clip: Size { result.has(clip) == deposits(clip, layer, story) }

  var clips = List<Size>()
  for index, clip in story.clips {
    if clip.work.layer() is some(laid) and laid == layer { clips.push(index) }
  }

  clips
}

spec fn deposits(clip: Size, layer: Layer?, story: Section) -> Bool {
  clip < story.clips.size
    and layer is some(laid)
    and (story.clips[clip].work == :silt(laid) or story.clips[clip].work == :bank(laid))
}

// The cuts that took a layer from this column, if none of it is left there.
fn removers(column: Column, layer: Layer?) -> List<Size> {
  if column.patches.any(patch => patch.layer == layer) { return [] }
  column.losses.filter(loss => loss.layer == layer).map(loss => loss.cut.clip)
}

// The cuts that took another layer off this soil. Whatever was cut after it was laid lay above it.
fn uncoverers(column: Column, soil: Patch) -> List<Size> {
  claim every clip: Size { result.has(clip) == uncovers(clip, soil, column) }

  covers = column.losses.filter(loss => loss.layer != soil.layer and loss.cut.year > soil.laid.year)
  covers.map(loss => loss.cut.clip)
}

spec fn uncovers(clip: Size, soil: Patch, column: Column) -> Bool {
  opaque

  any loss in column.losses { loss.cut.clip == clip and soil.was_under(loss) }
}

// The clips of a find's layer, and the cuts that took it from the find's column. If it was never
// laid there, the soil that's in its place is at fault.
fn displacers(find: Find, story: Section) -> List<Size> {
  column = story.columns[find.at.column()]
  var clips = removers(column, find.layer)
  if clips.is_empty() and column.patch_at(find.at.height) is some(patch) {
    clips.push(patch.laid.clip)
  }

  depositors(story, find.layer) + clips
}

// The clips that should have laid a layer, the cuts that destroyed it, and those that should have
// made room for it. If the story doesn't even try to lay it, no clip is at fault.
fn losers(layer: Layer, story: Section, record: Record) -> List<Size> {
  own = depositors(story, layer)
  destroyers = story.columns.flat_map(column => removers(column, layer))
  if own.is_empty() or not destroyers.is_empty() { return own + destroyers }
  beds = record.firm_contacts().filter(contact => contact.upper == layer)
  own + beds.flat_map(contact => likely_cuts(contact, story, record))
}

// The clips of the two layers, and any that keeps them apart along a quarter of their contact.
fn parters(pair: Pair, story: Section, record: Record) -> List<Size> {
  claim every clip: Size {
    result.has(clip)
      == (deposits(clip, pair.lower, story)
        or deposits(clip, pair.upper, story)
        or parts_a_quarter(clip, pair, story, record))
  }

  places = record.touches_between(pair)
  var counts = Map<Size, Int>()
  for at, place in places {
    invariant every clip: Size {
      (counts.get(clip) else 0) == times_parted(clip, pair, story, places[..at])
    }

    invariant every _, count in counts { count > 0 }

    here = without_repeats(parters_in(story.columns[place.column], pair))
    for done, clip in here {
      invariant every other: Size {
        (counts.get(other) else 0)
          == times_parted(other, pair, story, places[..at])
            + if here[..done].has(other) { 1 } else { 0 }
      }

      counts.get_or_insert(clip, 0) += 1
    }
  }

  counts.retain((_, count) => count * 4 >= places.size)
  depositors(story, pair.lower) + depositors(story, pair.upper) + counts.keys()
}

spec fn parts_a_quarter(clip: Size, pair: Pair, story: Section, record: Record) -> Bool {
  places = record.firm_touches.filter(touch => touch.contact().pair() == pair)
  times = times_parted(clip, pair, story, places)
  times > 0 and times * 4 >= places.size
}

spec fn times_parted(clip: Size, pair: Pair, story: Section, places: [Touch]) -> Int {
  places.count(
    place => place.column < story.columns.size and parts(clip, pair, story.columns[place.column])
  )
}

// The clip has soil above all of the lower layer and below all of the upper, or soil against one of
// them where the other was never laid. Or else it cut one of them, and none of that one is left.
// The bedrock is in every column, below all of its soil.
spec fn parts(clip: Size, pair: Pair, column: Column) -> Bool {
  opaque

  patches = column.patches
  lies_between = any i, patch in patches {
    patch.laid.clip == clip
      and (pair.lower is none or any below in patches { below.layer == pair.lower })
      and (any above in patches { above.layer == pair.upper })
      and every j, other in patches {
        (other.layer != pair.lower or j < i) and (other.layer != pair.upper or j > i)
      }
  }

  stands_in = any i in 1..patches.size {
    (patches[i].laid.clip == clip
        and patches[i - 1].layer == pair.lower
        and (every j in i..patches.size { patches[j].layer != pair.lower })
        and was_never_laid(pair.upper, column))
      or (patches[i - 1].laid.clip == clip
        and patches[i].layer == pair.upper
        and (every j in 0..i { patches[j].layer != pair.upper })
        and pair.lower is some(lower)
        and was_never_laid(lower, column))
  }

  takes_the_rock =
    pair.lower is none and patches.first()?.laid.clip == clip and was_never_laid(pair.upper, column)

  lies_between or stands_in or takes_the_rock or any loss in column.losses {
    loss.cut.clip == clip
      and (loss.layer == pair.lower or loss.layer == pair.upper)
      and every patch in patches { patch.layer != loss.layer }
  }
}

spec fn was_never_laid(layer: Layer, column: Column) -> Bool {
  (every patch in column.patches { patch.layer != layer })
    and every loss in column.losses { loss.layer != layer }
}

// The deposits that lie between two layers in this column, or the cuts that removed either. If one
// was never laid here, the soil that's in its place is at fault.
fn parters_in(column: Column, pair: Pair) -> List<Size> {
  claim every clip: Size { result.has(clip) == parts(clip, pair, column) }

  // The bedrock comes just before the first patch.
  lower: Int? = if pair.lower is none {
    -1
  } else {
    column.patches.find_last_where(patch => patch.layer == pair.lower)
  }

  upper = column.patches.find_where(patch => patch.layer == pair.upper)
  if lower is some(below) and upper is some(above) and below < above {
    return column.patches[below + 1..above].map(patch => patch.laid.clip)
  }

  cuts = removers(column, pair.lower) + removers(column, pair.upper)
  if not cuts.is_empty() { return cuts }
  match (lower, upper) {
    (some(below), none) if below + 1 < column.patches.size => [column.patches[below + 1].laid.clip]
    (none, some(above)) if above > 0 => [column.patches[above - 1].laid.clip]
    else => []
  }
}

// The cuts that should have come between the two layers.
fn cuts_between(pair: Pair, story: Section, record: Record) -> List<Size> {
  faces = record.firm_contacts().filter(contact => contact.pair() == pair)
  faces.flat_map(contact => likely_cuts(contact, story, record))
}

// The cuts of the right kind that come near a recorded face, and so could have made it.
fn likely_cuts(contact: Contact, story: Section, record: Record) -> List<Size> {
  places = record.touches_of(contact)
  var clips = List<Size>()
  for index, clip in story.clips {
    if (clip.work, contact.face) is not (:channel, :dug) | (:wear, :worn) { continue }
    if places.any(
      touch => (clip.target(touch.column * column_spacing, story.finish) - touch.height()).abs()
        <= near_miss
    ) {
      clips.push(index)
    }
  }

  clips
}
