import ../rules/survey { Survey }
import ../rules/surveys { level, north_cut, stratum }
import ../trenches/invented { Invented }
import ../trenches/trenches { Trench }

test "every layer of every trench has its name inside it" {
  for trench in Invented.all.map(site => Trench.invented(site)) + [Trench.own(north_cut())] {
    record = trench.record()
    labels = labels_for(trench.layers(), record, trench.legend())
    expect labels.map(label => label.layer) == trench.layers()
    for Label { layer, at, .. } in labels {
      expect record.wall[at.column()].patch_at(at.height)?.layer == layer
    }
  }
}

test "the names of thin layers go side by side, even on the shortest wall" {
  strata = List.filled_by(3, id => stratum(id, "Floor {id}", level(0, 2000, 550 + id * 50)))
  trench = Trench.own(Survey { ..north_cut(), bedrock: level(0, 2000, 500), strata })
  labels = labels_for(trench.layers(), trench.record(), trench.legend())
  expect labels.map(label => label.at.x) == [200, 400, 600]
}

test "a layer that's narrower than its name still has it" {
  var survey = north_cut()
  survey.strata.push(stratum(3, "Stump of a post", level(9000, 9200, 3000)))
  labels = labels_for([:own(3)], survey.record(), survey.legend())
  expect labels.map(label => label.at) == [Point { x: 9000, height: 2750 }]
}
