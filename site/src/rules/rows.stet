// Reads a line from rows that were typed or pasted, and writes it back.
import unicode
import ./column { Face }
import ./measures { wall_height, wall_width }
import ./profiles { Row, least_length, max_rows }

pub type Owner = rock | layer

pub type RowFault =
  | wrong_shape
  | bad_distance
  | bad_height
  | bad_word
  | not_rising
  | one_too_many
  | late_start
  | early_end

// Rows are numbered as they were typed, so a blank one counts.
pub type LineFault = too_few | in_row(number: Int, RowFault)

// `rows` has the good ones, so that a line can be drawn while its next row is half typed.
pub data TypedLine { rows: List<Row> = [], fault: LineFault? = none }

pub fn read_line(text: Str, owner: Owner) -> TypedLine {
  var line = TypedLine {}, last_number = 0
  for index, typed in text.lines() {
    spaced = typed.replace(",", " ")
    cells = unicode.words(spaced)
    if cells.is_empty() { continue }
    last_number = index + 1
    row = next_row(cells, line.rows, owner) catch fault {
      line.fault = line.fault else :in_row(last_number, fault)
      continue
    }

    line.rows.push(row)
  }

  if line.fault is not none { return line }
  if line.rows.size < 2 {
    line.fault = :too_few
  } else if owner is :rock and line.rows[line.rows.size - 1].x < least_length {
    line.fault = :in_row(last_number, :early_end)
  }

  line
}

fn next_row(cells: [Str], before: [Row], owner: Owner) -> Row {
  if before.size == max_rows { fail RowFault.one_too_many }
  if not (cells.size == 2 or (cells.size == 3 and owner is :layer)) { fail RowFault.wrong_shape }
  x = millimeters(cells[0], wall_width) else fail RowFault.bad_distance
  height = millimeters(cells[1], wall_height) else fail RowFault.bad_height
  face: Face = match (cells.get(2) else "").lower_ascii() {
    "" => :intact
    "dug" => :dug
    "worn" => :worn
    else => fail RowFault.bad_word
  }

  if before.last() is some(last) and x <= last.x { fail RowFault.not_rising }
  if owner is :rock and before.is_empty() and x != 0 { fail RowFault.late_start }
  Row { x, height, face }
}

// A spreadsheet may give any number of decimals.
pub fn millimeters(meters: Str, most: Int) -> Int? {
  length = (try meters.to_float()) * 1000.0
  if 0.0 <= length <= F64(most) { length.round().to_int() } else { none }
}

pub fn write_line(rows: [Row]) -> Text {
  rows
    .map(row => {
      word = if row.face is :intact { "" } else { ", {row.face.name}" }
      "{meters(row.x)}, {meters(row.height)}{word}"
    })
    .join("\n")
}

fn meters(length: Int) -> Text { "{F64(length) / 1000.0}" }
