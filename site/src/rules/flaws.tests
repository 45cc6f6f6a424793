import ./contacts { Contact }
import ./records { Mark }
import ./survey
import ./surveys { Plan, clay, level, north_cut, stratum }

fn flaw_after(change: fn(edit Survey)) -> Flaw? {
  var survey = north_cut()
  change(edit survey)
  flaw_in(survey)
}

test "a name or a title has 1 to 40 characters, however many bytes those take" {
  cases: [(Text, NameFlaw?)] = [
    ("", :blank),
    (" \u{a0}", :blank),
    ("\u{200b}", :blank),
    ("A", none),
    ("é".repeat(40), none),
    ("e".repeat(41), :too_long),
  ]
  for (name, flaw) in cases {
    expect flaw_after(survey => survey.title = name) == flaw.map(it => Flaw.title(it))
    expect flaw_after(survey => survey.strata[1].name = name) == flaw.map(it => Flaw.name(1, it))
  }
}

test "a layer's name isn't another's or the bedrock's, in any case" {
  expect flaw_after(survey => survey.strata[2].name = "BLUE CLAY") == :repeated_name(2)
  expect flaw_after(survey => survey.strata[0].name = "bedrock") == :repeated_name(0)
  expect flaw_after(survey => {
    survey.strata[0].name = "Éboulis"
    survey.strata[1].name = "éboulis"
  }) == :repeated_name(1)
}

test "a layer has no soil if it's too thin, under the ground or past the wall's end" {
  for line in [level(0, 12_000, 2519), level(0, 12_000, 2000), level(12_001, 24_000, 3000)] {
    expect flaw_after(survey => survey.strata.push(stratum(3, "Ash", line))) == :no_soil(3)
  }

  expect flaw_after(survey => survey.strata.push(stratum(3, "Ash", level(12_000, 24_000, 2520))))
    is none
  expect flaw_after(survey => survey.strata.clear()) == :no_layers
}

test "only a file could repeat an id or a mark, or mark a contact that isn't there" {
  mark = Mark { contact: Contact { upper: clay, lower: none, face: :intact }, is_doubtful: true }
  stray = Mark { ..mark, contact: Contact { ..mark.contact, face: :dug } }
  expect flaw_after(survey => survey.marks = [mark]) is none
  expect flaw_after(survey => survey.marks = [mark, mark]) == :damaged
  expect flaw_after(survey => survey.marks = [stray]) == :damaged
  expect flaw_after(survey => survey.strata[2].id = 0) == :damaged
  expect flaw_after(survey => survey.strata[2].color = survey.strata[2].color.with_alpha(0))
    == :damaged
}

test "a survey with good names passes just if it has layers, and each has soil" (plan: Plan) {
  survey = plan.survey()
  laid = survey.wall().flat_map(column => column.patches.map(patch => patch.layer))
  expect (flaw_in(survey) is none)
    == (not laid.is_empty() and survey.strata.all(layer => laid.has(layer.layer())))
}
