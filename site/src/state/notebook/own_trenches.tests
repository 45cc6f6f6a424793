import ../../rules/surveys { level, north_cut }

test "a trench's title gets a number if another has it, and still fits the sheet" {
  var notebook = Notebook()
  long = "x".repeat(40)
  for title in ["North cut", "North cut", "The sluice", long, long] {
    _ = notebook.add_trench(Survey { ..north_cut(), title }, [], [told()])
  }

  // A trench doesn't take its own title from itself.
  notebook.revise(copy notebook.trenches[0], north_cut())
  notebook.revise(copy notebook.trenches[3], north_cut())
  expect notebook.trenches.map(own => own.survey.title)
    == ["North cut", "North cut 2", "The sluice 2", "North cut 3", "{"x".repeat(37)}… 2"]
}

test "an edit that strands a find, or takes a layer from a story, changes nothing" {
  saved = with_north_cut()
  before = saved.trenches[0]
  var notebook = copy saved
  short = Survey { ..north_cut(), bedrock: level(0, 5000, 500) }
  expect notebook.revise(before, short) fails Refusal.strands(
    Find { made: 1150, .. },
    :outside(none),
  )
  bare = Survey { ..north_cut(), strata: north_cut().strata[..2] }
  expect notebook.revise(before, bare) fails Refusal.lacks_layer_of(Account { title: "Mine", .. })
  expect notebook.revise(OwnTrench { ..before, survey: short }, north_cut()) fails Outdated.sheet
  expect notebook == saved
}
