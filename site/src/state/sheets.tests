import ../rules/surveys { Plan, clay, north_cut, topsoil }

test "a sheet that's saved untouched gives the survey that it was opened on" (plan: Plan) {
  expect sheet_for(plan.survey()).survey() == plan.survey()
}

test "a half-typed row stops the sheet from being saved, but not from being drawn" {
  var sheet = sheet_for(north_cut())
  sheet.layers[1].rows += "\n9,"
  expect sheet.preview() == north_cut()
  expect sheet.survey() fails BadLine { owner: "Ditch fill", fault: :in_row(3, :wrong_shape) }

  sheet.layers[0] = Draft { ..sheet.layers[0], name: " ", rows: "" }
  expect sheet.preview()?.strata.size == 2
  expect sheet.survey() fails BadLine { owner: "Layer 1", fault: :too_few }

  sheet.bedrock = "0, 0.5\n1, 0.5"
  expect sheet.preview() is none
  expect sheet.survey() fails BadLine { owner: "Bedrock", fault: :in_row(2, :early_end) }
}

test "a mark is saved just while its contact is on the wall" {
  lip = Contact { upper: topsoil, lower: clay, face: :dug }
  var sheet = sheet_for(north_cut())
  sheet.set_mark(lip, true)
  sheet.set_mark(lip, false)
  expect sheet.survey().marks == [Mark { contact: lip, is_doubtful: false }]
  sheet.layers[0].rows = sheet.layers[0].rows.replace("4, 1.5", "4.05, 1.5")
  expect sheet.survey().marks == []
}

test "a new layer never takes the id of one that was removed, and there are twenty at most" {
  var sheet = sheet_for(north_cut())
  sheet.layers.pop()
  sheet.add_layer()
  expect sheet.layers.map(draft => draft.id) == [0, 1, 3]
  for _ in 0..30 { sheet.add_layer() }
  expect sheet.layers.size == 20
}
