import ../../rules/legends
import ../../rules/measures { Point }
import ../../rules/register { RegisterFault }
import ../../rules/surveys { bell, bell_row, north_cut }

test "the same find can be in two trenches, and is removed from just one" {
  ring = Pick { trench: :sluice, is_ring: true, is_late: false }.find()
  var notebook = Notebook()
  notebook.add_find(:sluice, ring)
  notebook.add_find(:breach, ring)
  notebook.remove_find(:sluice, ring)
  expect (notebook.finds_of(:sluice), notebook.finds_of(:breach)) == ([], [ring])
}

test "a row that differs from a find in any one way is a new find" {
  var notebook = with_north_cut()
  rows = [
    ("bell", "Bell"), ("1150", "1151"), (" 6,", " 6.001,"), ("1.2", "1.201"), ("Ditch", "DITCH"),
  ]
  register = rows.map(((before, after)) => bell_row.replace(before, after)).join("\n")
  expect notebook.paste(:own(0), register) == Tally { added: 4, skipped: 1 }
  expect notebook.paste(:own(0), register) == Tally { added: 0, skipped: 5 }
}

test "a find in one trench doesn't keep its twin out of another" {
  var notebook = with_north_cut()
  twin = notebook.add_trench(north_cut(), [], [told()])
  expect notebook.paste(:own(twin), bell_row) == Tally { added: 1, skipped: 0 }
  expect notebook.finds_of(:own(0)) == [bell()] and notebook.finds_of(:own(twin)) == [bell()]
}

test "the finds that come with a trench are already recorded" {
  trench = each(Invented.all)
  var notebook = Notebook()
  rows = trench.dossier().finds.map(find => {
    layer = legends.invented.entry(find.layer).name
    "{find.name}\t{find.made}\t{layer}\t{find.at.x}e-3\t{find.at.height}e-3"
  })

  expect notebook.paste(trench.id, rows.join("\n")) == Tally { added: 0, skipped: rows.size }
  expect notebook == Notebook()
}

test "an invented trench takes only its own layers, and only where its wall has them" {
  var notebook = Notebook()
  expect notebook.paste(:east_bank, "Seed, 900, Lotus peat, 2, 1.8") fails RegisterFault.in_row(
    1,
    :unknown_layer,
  )
  expect notebook.paste(:east_bank, "Seed, 900, Marsh clay, 2, 1.8") fails RegisterFault.in_row(
    1,
    :misplaced(:marsh_clay, :outside(some(:gray_silt))),
  )
}

// A row to paste. The lowest of its three places is in the ditch fill, and the others are in the
// topsoil. Now and then it slips, and names the blue clay.
data Listed { is_late: Bool, place: Few, slip: Int where 0 <= it < 8 }

test "pasting agrees with adding the rows one at a time, or else changes nothing" (
  pastes: List<List<Listed>>,
) {
  var notebook = with_north_cut(), model = with_north_cut()
  for listed in pastes {
    var rows = List<Text>(), wanted = copy model, is_good = 1 <= listed.size <= 250
    for row in listed {
      (made, height) = (if row.is_late { 1150 } else { 900 }, 1200 + row.place * 500)
      layer = if row.slip == 7 { 0 } else if row.place == 0 { 1 } else { 2 }
      rows.push("Bronze bell, {made}, {north_cut().strata[layer].name}, 6, {height}e-3")
      find = Find { ..bell(), layer: :own(layer), at: Point { x: 6000, height }, made }
      if not wanted.finds_of(:own(0)).has(find) { wanted.add_find(:own(0), find) }
      if layer == 0 { is_good = false }
    }

    tally = some(notebook.paste(:own(0), rows.join("\n"))) catch _ { none }
    added = wanted.finds.size - model.finds.size
    expect tally == if is_good { some(Tally { added, skipped: rows.size - added }) } else { none }
    if is_good { model = wanted }
    expect notebook == model
  }

  expect Notebook.from_saved(json.encode(notebook)) == notebook
}
