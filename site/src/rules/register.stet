// Reads finds from the rows of a register, as they were pasted from a spreadsheet.
import unicode
import ./column { Column }
import ./finds { Find, FindYear }
import ./flaws { NameFlaw, flaw_in_name }
import ./layers { Layer }
import ./legends { Entry }
import ./measures { Point, wall_height, wall_width }
import ./rows { millimeters }
import ./walls

// Blank rows don't count toward this.
pub const max_rows = 250

pub type RowFault =
  | wrong_shape
  | bad_name(NameFlaw)
  | bad_year
  | unknown_layer
  | bad_distance
  | bad_height
  // `there` is the layer that the wall has at the row's place, if it has soil there.
  | misplaced(named: Layer, there: Layer?)
  | one_too_many

// Rows are numbered as they were pasted, so a blank one counts.
pub type RegisterFault = empty | in_row(number: Int, RowFault)

// Returns a find for each row that isn't blank, or fails at the first that can't be recorded.
// `layers` are the trench's, and `wall` is its recorded one.
pub fn read_register(text: Str, layers: [Entry], wall: [Column]) -> List<Find> {
  claim if succeeds { 1 <= result.size <= 250 }

  // No paste brings in a find that would keep its trench's file from being opened again.
  claim if succeeds {
    every find in result {
      flaw_in_name(find.name) is none and walls.soil_at(find.at, wall)?.layer == find.layer
    }
  }

  var found = List<Find>()
  for index, row in text.lines() {
    cells = cells_of(row)
    if cells.all(cell => cell.is_blank()) { continue }
    if found.size == max_rows { fail RegisterFault.in_row(index + 1, :one_too_many) }
    find = read_find(cells, layers, wall) catch fault {
      fail RegisterFault.in_row(index + 1, fault)
    }

    found.push(find)
  }

  if found.is_empty() { fail RegisterFault.empty }
  found
}

fn cells_of(row: Str) -> List<Str> {
  row.split(if row.has('\t') { '\t' } else { ',' }).list().map(cell => unicode.trim(cell))
}

fn read_find(cells: [Str], layers: [Entry], wall: [Column]) -> Find {
  [name, year, layer_name, along, up] = cells else fail RowFault.wrong_shape
  if flaw_in_name(name) is some(flaw) { fail RowFault.bad_name(flaw) }
  made = year_in(year) else fail RowFault.bad_year
  layer = layer_called(layer_name, layers) else fail RowFault.unknown_layer
  x = millimeters(along, wall_width) else fail RowFault.bad_distance
  height = millimeters(up, wall_height) else fail RowFault.bad_height

  at = Point { x, height }
  there = walls.soil_at(at, wall)?.layer
  if there != layer { fail RowFault.misplaced(layer, there) }
  Find { name, layer, at, made }
}

fn year_in(cell: Str) -> FindYear? { FindYear.of(try cell.to_int()) }

// The sheet keeps names apart by the same key, so no two layers match.
fn layer_called(name: Str, layers: [Entry]) -> Layer? {
  wanted = unicode.name_key(name)
  layers.first_where(entry => unicode.name_key(entry.name) == wanted)?.layer
}
