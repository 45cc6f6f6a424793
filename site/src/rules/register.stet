// Reads finds from the rows of a register, as they were pasted from a spreadsheet.
import unicode
import ./finds { Find, FindYear }
import ./flaws { NameFlaw, flaw_in_name }
import ./layers { Layer }
import ./legends { Entry }
import ./measures { Point, wall_height, wall_width }
import ./placing { Misplacement, Site }
import ./rows { millimeters }

// Blank rows don't count toward this.
pub const max_rows = 250

pub type RowFault =
  | wrong_shape
  | bad_name(NameFlaw)
  | bad_year
  | unknown_layer
  | bad_distance
  | bad_height
  | misplaced(named: Layer, Misplacement)
  | one_too_many

// Rows are numbered as they were pasted, so a blank one counts.
pub type RegisterFault = empty | in_row(number: Int, RowFault)

// Returns a find for each row that isn't blank, or fails at the first that can't be recorded.
pub fn read_register(text: Str, layers: [Entry], site: Site) -> List<Find> {
  spec lines = text.lines()
  spec filled = lines.filter(row => not is_blank(row))
  claim succeeds
    == (1 <= filled.size <= 250 and every row in filled { read_find(row, layers, site) succeeds })
  claim if succeeds {
    result.size == filled.size and every i, row in filled {
      read_find(row, layers, site) returns find and result[i] == find
    }
  }

  claim if fails RegisterFault.in_row(number, fault) {
    1 <= number <= lines.size
      and not is_blank(lines[number - 1])
      and (fault is :one_too_many or read_find(lines[number - 1], layers, site) fails _)
      and every row in lines[..number - 1] {
        is_blank(row) or read_find(row, layers, site) succeeds
      }
  }

  // No paste brings in a find that would keep its trench's file from being opened again.
  claim if succeeds {
    every find in result {
      flaw_in_name(find.name) is none
        and layers.any(entry => entry.layer == find.layer)
        and site.misplacement(find) is none
    }
  }

  var found = List<Find>()
  for index, row in text.lines() {
    if is_blank(row) { continue }
    if found.size == max_rows { fail RegisterFault.in_row(index + 1, :one_too_many) }
    find = read_find(row, layers, site) catch fault { fail RegisterFault.in_row(index + 1, fault) }

    found.push(find)
  }

  if found.is_empty() { fail RegisterFault.empty }
  found
}

fn cells_of(row: Str) -> List<Str> {
  row.split(if row.has('\t') { '\t' } else { ',' }).list().map(cell => unicode.trim(cell))
}

// A spreadsheet gives its separators even for an empty row.
fn is_blank(row: Str) -> Bool { cells_of(row).all(cell => cell.is_blank()) }

fn read_find(row: Str, layers: [Entry], site: Site) -> Find {
  cells = cells_of(row)
  [name, year, layer_name, along, up] = cells else fail RowFault.wrong_shape
  if flaw_in_name(name) is some(flaw) { fail RowFault.bad_name(flaw) }
  made = year_in(year) else fail RowFault.bad_year
  layer = layer_called(layer_name, layers) else fail RowFault.unknown_layer
  x = millimeters(along, wall_width) else fail RowFault.bad_distance
  height = millimeters(up, wall_height) else fail RowFault.bad_height

  find = Find { name, layer, at: Point { x, height }, made }
  if site.misplacement(find) is some(why) { fail RowFault.misplaced(layer, why) }
  find
}

fn year_in(cell: Str) -> FindYear? { FindYear.of(try cell.to_int()) }

// The sheet keeps names apart by the same key, so no two layers match.
fn layer_called(name: Str, layers: [Entry]) -> Layer? {
  wanted = unicode.name_key(name)
  layers.first_where(entry => unicode.name_key(entry.name) == wanted)?.layer
}
