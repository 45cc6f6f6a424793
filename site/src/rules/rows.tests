import ./profiles { Profile }
import ./surveys { Outline, north_cut }

const ditch = "0, 1.5\n4, 1.5, dug\n5, 0.9, dug\n7, 0.9, dug\n8, 1.5\n12, 1.5"

test "commas, tabs or spaces separate a row's parts, and blank rows are skipped" {
  wanted = TypedLine { rows: north_cut().strata[0].top }
  for separator in [", ", ",", "\t", " ", " \t ", "\u{a0}"] {
    expect read_line(ditch.replace(", ", separator), :layer) == wanted
  }

  expect read_line("\n" + ditch.replace("\n", "\t\r\n,,\r\n \n").replace("dug", "Dug"), :layer)
    == wanted
  expect write_line(wanted.rows) == ditch
}

test "a number may be on its limit, and is rounded to the millimeter" {
  expect read_line("0 0\n.30000000000000004 1.2346 worn\n24 5", :layer) == TypedLine {
    rows: [
      Row { x: 0, height: 0 },
      Row { x: 300, height: 1235, face: :worn },
      Row { x: 24_000, height: 5000 },
    ],
  }
}

test "the first bad row is reported, by its place in what was typed" {
  for (row, fault) in [
    ("5", RowFault.wrong_shape),
    ("5, 1, dug, deep", :wrong_shape),
    ("5,5\t1,5", :wrong_shape),
    ("five, 1", :bad_distance),
    ("24.0001, 1", :bad_distance),
    ("nan, 1", :bad_distance),
    ("5, 5.0001", :bad_height),
    ("5, -0.1", :bad_height),
    ("5, 1e999", :bad_height),
    ("5, 1, burnt", :bad_word),
    ("3, 1", :not_rising),
    ("4, 1", :not_rising),
    ("4.0004, 1", :not_rising),
  ] {
    reading = read_line("4, 1\n\n{row}\n6, 1\n7", :layer)
    expect (row, reading.fault) == (row, some(LineFault.in_row(3, fault)))
    expect reading.rows.map(good => good.x) == [4000, 6000]
  }
}

test "a line has 2 to 250 rows" {
  text = List.filled_by(251, index => "{index * 5}e-2 1")
  faults = [0, 1, 2, 250, 251].map(count => read_line(text[..count].join("\n"), :layer).fault)
  expect faults == [some(LineFault.too_few), :too_few, none, none, :in_row(251, :one_too_many)]
}

test "the bedrock starts at 0, ends at 2 m or more, and has no word" {
  expect read_line("0 1\n2 1", :rock).fault is none
  expect read_line("0.1 1\n2 1", :rock).fault == :in_row(1, :late_start)
  expect read_line("0 1\n1.999 1\n\n", :rock).fault == :in_row(2, :early_end)
  expect read_line("0 1 dug\n2 1", :rock).fault == :in_row(1, :wrong_shape)
}

test "a line reads back as it was written" (outline: Outline) {
  expect read_line(write_line(outline.profile()), :layer) == TypedLine { rows: outline.profile() }
}

test "every millimeter reads back" {
  expect List.filled_by(24_001, x => x).all(x => millimeters(meters(x), 24_000) == x)
}

test "any text reads as a line, or has a fault" (text: Text) {
  reading = read_line(text, :layer)
  expect reading.fault is not none or Profile.of(reading.rows) is not none
}
