// A trench as its excavators measured it, and the wall and the contacts that follow from that.
import colors { Color }
import ./column { Act, Column, Patch }
import ./contacts { Contact }
import ./finds { Find }
import ./layers { Layer }
import ./legends { Entry, Legend, Texture }
import ./measures { Along, Point, column_spacing, first_year }
import ./placing { Site }
import ./profiles { Profile, RockProfile, row_at }
import ./records { Mark, Record }
import ./sides
import ./walls

pub const max_layers = 20

// A layer that's thinner than this in a column is absent there.
pub const least_depth = 20

// An unmarked contact that's shorter than this in all is doubtful.
pub const least_firm = 300

pub data Stratum { id: Size, name: Text, color: Color, texture: Texture, top: Profile }

// The strata go from the oldest to the newest. One that's still being typed may have flaws.
pub data Survey { title: Text, bedrock: RockProfile, strata: List<Stratum>, marks: List<Mark> }
  where strata.size <= max_layers

pub fn Stratum.layer(self) -> Layer { :own(@id) }

pub fn Survey.has_layer(self, layer: Layer) -> Bool {
  @strata.any(stratum => stratum.layer() == layer)
}

pub fn Survey.legend(self) -> Legend {
  Legend {
    entries: @strata.map(stratum => Entry {
      layer: stratum.layer(),
      name: stratum.name,
      texture: stratum.texture,
      color: stratum.color,
    }),
  }
}

// The wall's last column is the last that the bedrock reaches.
fn Survey.length(self) -> Along {
  @bedrock[@bedrock.size - 1].x / column_spacing * column_spacing
}

pub fn Survey.wall(self) -> List<Column> {
  claim (result.size - 1) * 100 <= @bedrock[@bedrock.size - 1].x < result.size * 100
  claim every index, column in result { column == @column_at(index * column_spacing) }

  List.filled_by(@length() / column_spacing + 1, index => @column_at(index * column_spacing))
}

// The ground at `x`, once the first `count` layers have filled up to their lines.
spec fn Survey.ground_at(self, x: Along, count: Int) -> Int {
  if not (0 < count <= @strata.size) { return row_at(x, @bedrock)?.height else 0 }
  below = @ground_at(x, count - 1)
  line = row_at(x, @strata[count - 1].top)?.height else below
  if line - below < 20 { below } else { line }
}

// The patch is all the soil that the layer in this position has at `x`, and has its line's face.
spec fn Survey.is_fill(self, patch: Patch, position: Int, x: Along) -> Bool {
  0 <= position < @strata.size
    and patch.layer == @strata[position].layer()
    and patch.bottom == @ground_at(x, position)
    and patch.top == @ground_at(x, position + 1)
    and patch.face == row_at(x, @strata[position].top)?.face
}

// Nobody knows when a measured layer was laid. Its act only gives its place in the order.
fn Survey.column_at(self, x: Along) -> Column {
  require x <= @length()
  claim result.rock == @ground_at(x, 0) and result.surface() == @ground_at(x, @strata.size)
  claim every patch in result.patches { @is_fill(patch, patch.laid.clip, x) }
  claim every position in 0..@strata.size {
    @ground_at(x, position) == @ground_at(x, position + 1)
      or any patch in result.patches { @is_fill(patch, position, x) }
  }

  rock = row_at(x, @bedrock) else panic("the bedrock runs the whole length of the wall")
  var column = Column(rock.height)
  for position, stratum in @strata {
    top = row_at(x, stratum.top) else continue
    if top.height - column.surface() < least_depth { continue }
    act = Act { clip: position, year: first_year + position }
    column.lay(stratum.layer(), top.height, act, face: top.face)
  }

  column
}

// The column of the wall that's nearest to a point, or none past the wall's end.
pub fn Survey.column_near(self, point: Point) -> Column? {
  claim result
    == if point.x <= walls.length_of(@wall()) { @wall().get(point.column()) } else { none }

  if point.x > @length() { none } else { @column_at(point.column() * column_spacing) }
}

// Whether a find lies in its own layer. Every saved notebook has been held to this.
pub fn Survey.holds(self, find: Find) -> Bool {
  claim result
    == (walls.soil_at(find.at, @wall())?.layer == find.layer
      or (@lines_hold(find) and find.has_soil_on(@wall())))

  Site.measured(self).misplacement(find) is none
}

// Whether the measured lines put a find in its layer, at its own place.
pub fn Survey.lines_hold(self, find: Find) -> Bool {
  spec x = find.at.x
  claim result
    == (x <= @length() and any position, stratum in @strata {
      stratum.layer() == find.layer
        and @ground_at(x, position) <= find.at.height < @ground_at(x, position + 1)
    })

  find.at.x <= @length() and @column_at(find.at.x).patch_at(find.at.height)?.layer == find.layer
}

// The contacts that the lines have for enough height, from the newest layers down. The columns may
// have them too.
pub fn Survey.sides(self) -> List<Contact> { sides.contacts_up_to(@length(), self) }

// The contacts that some column has, which are the only ones that can be marked. This is much
// quicker than a record, which has to find the sides.
pub fn Survey.contacts_in_columns(self) -> Set<Contact> {
  Set.of(contacts.touches_in(@wall()).map(touch => touch.contact()))
}

// It has no finds, since the notebook keeps those.
pub fn Survey.record(self) -> Record {
  claim result.wall == @wall() and result.finds.is_empty()
  claim every contact: Contact {
    result.has(contact) == (contacts.shows(result.wall, contact) or @sides().has(contact))
  }

  claim every contact: Contact {
    not contacts.shows(result.wall, contact)
      or result.doubts(contact)
        == (records.mark_on(contact, @marks) else (contacts.length_in(result.wall, contact) < 300))
  }

  Record(@wall(), [], marks: @marks, firm_from: least_firm, sides: @sides())
}
