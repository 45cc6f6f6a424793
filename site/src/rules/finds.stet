// Dated objects, and whether a story gives each one time to get into its layer, and then buries it.
import ./column { Act, Column, Patch }
import ./layers { Layer }
import ./measures { Height, Point, last_year }
import ./section { Section }

// An object may be far older than the timeline, and than the soil that it ends up in.
pub const first_find_year = 1
pub type FindYear = Int where first_find_year <= it <= last_year

// An object that was dug out of `layer`. It can't have been made before the year `made`.
pub data Find { name: Text, layer: Layer, at: Point, made: FindYear }

// What a story makes of a find. It's uncovered if the story ends with no other layer over its soil,
// where the wall has `cover`. It's adrift if the story has none of its layer at that place.
pub type Dating =
  | possible(host: Patch)
  | sealed_early(host: Patch, seal: Act)
  | uncovered(host: Patch, cover: Layer)
  | adrift

// A story may put a layer a little higher or lower than it was found. So a find is held by the
// nearest soil of its own layer, in its own column. Of two that are equally near, it's the lower.
fn Find.host_in(self, column: Column) -> Patch? {
  claim (result is none) == every patch in column.patches { patch.layer != @layer }
  claim if result is some(host) { @is_held_by(host, column) }

  column.patches.filter(patch => patch.layer == @layer).min_by(patch => gap(patch, @at.height))
}

// How far a height is from the nearest millimeter of a patch.
fn gap(patch: Patch, height: Height) -> Int {
  claim result == (height - height.clamp(patch.bottom, patch.top - 1)).abs()

  max(max(patch.bottom - height, height + 1 - patch.top), 0)
}

pub spec fn Find.is_held_by(self, host: Patch, column: Column) -> Bool {
  column.patches.has(host) and host.layer == @layer and every other in column.patches {
    other.layer != @layer
      or gap(host, @at.height) < gap(other, @at.height)
      or (gap(host, @at.height) == gap(other, @at.height) and host.bottom <= other.bottom)
  }
}

// The wall has some of this find's layer, in its column.
pub spec fn Find.has_soil_on(self, wall: [Column]) -> Bool {
  @at.column() < wall.size and any patch in wall[@at.column()].patches { patch.layer == @layer }
}

// The height that stands for this find in its column of the recorded wall. That's its own, unless
// it was measured on a slope, where the column may have its layer higher or lower.
pub fn Find.height_on(self, wall: [Column]) -> Height {
  require @at.column() < wall.size
  claim every patch in wall[@at.column()].patches {
    not @is_held_by(patch, wall[@at.column()])
      or result == @at.height.clamp(patch.bottom, patch.top - 1)
  }

  host = @host_in(wall[@at.column()]) else return @at.height
  @at.height.clamp(host.bottom, host.top - 1)
}

// The recorded wall has another layer above this find, in its column.
pub spec fn Find.is_buried_in(self, wall: [Column]) -> Bool {
  @at.column() < wall.size and any patch in wall[@at.column()].patches {
    patch.layer != @layer and patch.bottom > @height_on(wall)
  }
}

// Returns the next layer above this find on the recorded wall, or none if it isn't buried.
pub fn Find.cover_on(self, wall: [Column]) -> Layer? {
  require @at.column() < wall.size
  spec patches = wall[@at.column()].patches
  claim (result is not none) == @is_buried_in(wall)
  claim if result is some(layer) {
    layer != @layer and any next in patches {
      next.layer == layer and next.bottom > @height_on(wall) and every other in patches {
        other.layer == @layer or other.bottom <= @height_on(wall) or other.bottom >= next.bottom
      }
    }
  }

  // No story is asked for a cover that the wall's own soil lacks, or let off one that it has.
  claim every host in patches {
    not @is_held_by(host, wall[@at.column()])
      or (result is not none) == any cover in patches { host.is_under(cover) }
  }

  (column, height) = (wall[@at.column()], @height_on(wall))
  column.patches.first_where(patch => patch.bottom > height and patch.layer != @layer)?.layer
}

// The story has another layer, whichever it is, above the soil that holds this find.
pub spec fn Find.is_covered_in(self, story: Section) -> Bool {
  column = story.columns.get(@at.column()) else return false
  any host in column.patches {
    @is_held_by(host, column) and any cover in column.patches { host.is_under(cover) }
  }
}

// An object can be dropped or trodden into a layer for as long as that lies open. That includes the
// year in which it's sealed. `section` is the story's, and `wall` is the record's.
pub fn Find.dating(self, section: Section, wall: [Column]) -> Dating {
  require @at.column() < wall.size and section.columns.size == wall.size
  spec column = section.columns[@at.column()]
  claim match result {
    :possible(host) | :uncovered(host, _) =>
      @is_held_by(host, column) and not host.was_sealed_by(@made - 1)
    :sealed_early(host, seal) =>
      @is_held_by(host, column) and host.sealed == seal and seal.year < @made
    :adrift => every patch in column.patches { patch.layer != @layer }
  }

  // No object is accepted when it would have had to pass through an older layer to get there.
  claim if result is :possible(host) | :uncovered(host, _) {
    every above in column.patches {
      above.bottom < host.top or above.layer == @layer or above.laid.year >= @made
    }
  }

  // That's so even if the older layer has since been cut away.
  claim if result is :possible(host) | :uncovered(host, _) {
    every cover in column.losses { not host.was_under(cover) or cover.laid.year >= @made }
  }

  // No object is refused unless another layer really did lie over its soil before it was made.
  claim if result is :sealed_early(host, _) {
    (any cover in column.patches { host.is_under(cover) and cover.laid.year < @made })
      or any cover in column.losses { host.was_under(cover) and cover.laid.year < @made }
  }

  // If the story has the find's own layer at its very spot, that's the soil that's judged.
  claim every patch in column.patches {
    if patch.layer == @layer and patch.bottom <= @at.height < patch.top {
      (result is :sealed_early(_, _)) == patch.was_sealed_by(@made - 1)
    }
  }

  // A tie never lets a story off: no soil of the layer that's as near was sealed too early.
  claim if result is :possible(host) | :uncovered(host, _) {
    every other in column.patches {
      if other.layer == @layer and gap(other, @at.height) <= gap(host, @at.height) {
        not other.was_sealed_by(@made - 1)
      }
    }
  }

  // A find that had time to get into its soil is refused just if it's buried, and is left bare.
  claim if result is :possible(_) { not @is_buried_in(wall) or @is_covered_in(section) }
  claim if result is :uncovered(_, cover) {
    @cover_on(wall) == cover and not @is_covered_in(section)
  }

  ground = section.columns[@at.column()]
  host = @host_in(ground) else return :adrift
  if host.sealed is some(seal) and seal.year < @made { return :sealed_early(host, seal) }

  // A seal outlasts its cover, so it doesn't show that the soil is still covered.
  is_bare = ground.patches.all(patch => patch.layer == @layer or patch.bottom < host.top)
  if is_bare and @cover_on(wall) is some(cover) { return :uncovered(host, cover) }
  :possible(host)
}
