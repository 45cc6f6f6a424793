// One upright column of the wall, with the only two things that can happen to it: soil is laid on
// top, or it's cut down. Clips are named by their position in the story.
import ./layers { Layer }
import ./measures { Height, Year }

// What the top of a patch is like: as it was laid, dug into, or worn down.
pub type Face = intact | dug | worn

// Something that a clip did in a certain year.
pub data Act { clip: Size, year: Year }

// The soil that one clip laid in one step. It reaches from `bottom` up to just below `top`.
pub data Patch {
  layer: Layer,
  laid: Act,
  bottom: Height,
  top: Height,

  // The first covering of this soil by another layer. A later cut doesn't undo that.
  sealed: Act? = none,

  // The latest cut that came down to this patch, and the face that it left.
  scar: Act? = none,
  face: Face = :intact,
} where bottom < top

// Soil that a cut took away.
pub data Loss { layer: Layer, laid: Act, cut: Act, bottom: Height, top: Height }

// The patches go from the bedrock upward. Bedrock isn't soil, and no cut goes into it.
pub type Column {
  pub readonly rock: Height,
  pub readonly patches: List<Patch> = [],
  pub readonly losses: List<Loss> = [],
}
  // The patches are stacked on the rock, with no gap and no overlap.
  claim every i, patch in @patches {
    patch.bottom == if i == 0 { @rock } else { @patches[i - 1].top }
  }
  claim every j, upper in @patches {
    @rock <= upper.bottom and every i in 0..j { @patches[i].top <= upper.bottom }
  }
  // A cut removes only soil that was laid before it.
  claim every loss in @losses { loss.laid.year < loss.cut.year }
  // Soil never lies on soil that's younger.
  claim every j, upper in @patches {
    every i in 0..j { @patches[i].laid.year <= upper.laid.year }
  }
  // Soil with another layer anywhere above it was sealed, no later than that layer was laid.
  claim every j, upper in @patches {
    every i in 0..j {
      @patches[i].layer == upper.layer or @patches[i].was_sealed_by(upper.laid.year)
    }
  }
  // Whatever is under sealed soil was sealed no later.
  claim every j, upper in @patches {
    if upper.sealed is some(seal) {
      every i in 0..j { @patches[i].was_sealed_by(seal.year) }
    }
  }
  claim every patch in @patches { patch.is_scar_true(@losses) }
  claim every patch in @patches { patch.is_seal_true(@patches, @losses) }

// A seal is the work of another layer that lies above the patch, or did until a cut took it. A
// cover that has since been cut away sealed the patch like any other.
spec fn Patch.is_seal_true(self, patches: [Patch], losses: [Loss]) -> Bool {
  opaque

  is_earned = if @sealed is some(seal) {
    (any cover in patches { cover.laid == seal and @is_under(cover) })
      or any cover in losses { cover.laid == seal and @was_under(cover) }
  }

  is_earned and every cover in losses { not @was_under(cover) or @was_sealed_by(cover.laid.year) }
}

// These two say that soil of another layer lies over this patch, or lay over it until it was lost.
pub spec fn Patch.is_under(self, cover: Patch) -> Bool {
  cover.layer != @layer and cover.bottom >= @top
}

pub spec fn Patch.was_under(self, cover: Loss) -> Bool {
  cover.layer != @layer and @laid.year < cover.cut.year
}

// A patch has a scar just if a cut took away the soil that lay directly on it, and that's the
// latest cut to have done so.
spec fn Patch.is_scar_true(self, losses: [Loss]) -> Bool {
  opaque

  is_earned = if @scar is some(cut) {
    @laid.year < cut.year and any loss in losses { loss.cut == cut and loss.bottom == @top }
  }

  is_earned and every loss in losses {
    loss.cut.year <= @laid.year
      or @top < loss.bottom
      or (@top == loss.bottom and @scar is some(cut) and cut.year >= loss.cut.year)
  }
}

pub fn Patch.has(self, height: Int) -> Bool { @bottom <= height < @top }

pub fn Patch.was_sealed_by(self, year: Int) -> Bool { @sealed is some(seal) and seal.year <= year }

pub fn Column.new(rock: Height) -> Column { Column { rock } }

pub fn Column.surface(self) -> Height { @patches.last()?.top else @rock }

pub fn Column.lost_depth(self) -> Int { @losses.sum(loss => loss.top - loss.bottom) }

// Returns the soil at this height, or none in the rock or the air.
pub fn Column.patch_at(self, height: Int) -> Patch? {
  claim (result is none) == not (@rock <= height < @surface())
  claim if result is some(patch) { @patches.has(patch) and patch.has(height) }

  @patches.first_where(patch => patch.has(height))
}

// Builds the ground up to `top`, and seals any open soil of another layer. Only a measured wall
// gives a face here, since it doesn't have the cut that made that.
pub fn Column.lay(edit self, layer: Layer, top: Height, act: Act, face: Face = :intact) {
  proved require top > @surface()
  proved require every patch in @patches {
    patch.laid.year <= act.year and (patch.sealed is none or patch.was_sealed_by(act.year))
  }

  proved require every loss in @losses { loss.cut.year <= act.year }

  claim @surface() == top and @rock == old @rock and @losses == old @losses
  claim @patches.size == old @patches.size + 1
  claim @patches.last() == Patch { layer, laid: act, bottom: old @surface(), top, face }
  claim every i, patch in old @patches {
    @patches[i]
      == if patch.sealed is none and patch.layer != layer {
        Patch { ..patch, sealed: act }
      } else {
        patch
      }
  }

  bottom = @surface()
  seal_open_soil(edit @patches, layer, act)
  @patches.push(Patch { layer, laid: act, bottom, top, face })
}

// The soil that's still open is all at the top, and all of one layer.
fn seal_open_soil(edit patches: List<Patch>, layer: Layer, act: Act) {
  for i in reverse 0..patches.size {
    if patches[i].sealed is not none or patches[i].layer == layer { break }
    patches[i].sealed = act
  }
}

// Removes all the soil above `floor`, and keeps an account of it.
pub fn Column.cut(edit self, floor: Height, face: Face, act: Act) {
  proved require @rock <= floor < @surface()
  proved require every patch in @patches { patch.laid.year < act.year }
  proved require every loss in @losses { loss.cut.year <= act.year }
  claim @surface() == floor and @rock == old @rock

  // What survives is the same soil as before, in the same place.
  claim @patches.size <= old @patches.size
  claim every i, patch in @patches {
    spec before = (old @patches)[i]
    patch == Patch { ..before, top: min(before.top, floor), scar: patch.scar, face: patch.face }
  }

  // Only the soil that's laid bare gets a new face.
  claim every i in 0..@patches.size - 1 { @patches[i] == (old @patches)[i] }
  claim if @patches.last() is some(exposed) { exposed.scar == act and exposed.face == face }

  // What's lost is soil that was there, and the account of it is complete.
  claim every loss in old @losses { @losses.has(loss) }
  claim every loss in @losses {
    (old @losses).has(loss)
      or (loss.cut == act and any patch in old @patches { loss.was_part_of(patch) })
  }

  claim @lost_depth() == old @lost_depth() + old @surface() - floor

  while @patches.last() is some(patch) and patch.bottom >= floor {
    // The column's claims don't hold partway through, so these can't call its methods.
    invariant @losses.sum(loss => loss.top - loss.bottom) + top_of(@patches, @rock)
      == old @lost_depth() + old @surface()
    invariant @patches.size <= old @patches.size and @patches == (old @patches)[..@patches.size]
    invariant top_of(@patches, @rock) >= floor
    invariant every loss in old @losses { @losses.has(loss) }
    invariant every loss in @losses {
      (old @losses).has(loss) or (loss.cut == act and loss.bottom >= top_of(@patches, @rock))
    }

    invariant @patches.size == old @patches.size
      or (@losses.last() is some(loss)
        and loss.cut == act
        and loss.bottom == top_of(@patches, @rock))

    @losses.push(patch.lost_above(patch.bottom, act))
    @patches.pop()
  }

  if edit @patches.last() is some(exposed) {
    if exposed.top > floor { @losses.push(exposed.lost_above(floor, act)) }
    exposed = Patch { ..exposed, top: floor, scar: act, face }
  }
}

fn Patch.lost_above(self, floor: Height, cut: Act) -> Loss {
  Loss { layer: @layer, laid: @laid, cut, bottom: floor, top: @top }
}

spec fn Loss.was_part_of(self, patch: Patch) -> Bool {
  @layer == patch.layer and @laid == patch.laid and patch.bottom <= @bottom and @top == patch.top
}

spec fn top_of(patches: [Patch], rock: Height) -> Height { patches.last()?.top else rock }
