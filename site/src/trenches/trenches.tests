import ../rules/blame
import ../rules/contacts { Contact }
import ../rules/verdict

test "every trench has a story that fits it" {
  for trench in Trench.all {
    record = trench.record()
    expect verdict.problems_with(record.wall, record) == []
  }
}

test "every find is drawn inside its own layer" {
  for trench in Trench.all {
    record = trench.record()
    for find in record.finds {
      expect record.wall.columns[find.at.column()].patch_at(find.at.height)?.layer == find.layer
    }
  }
}

test "no recorded contact is too short to see" {
  for trench in Trench.all {
    for contact, length in contacts.lengths(trench.record().touches) {
      expect (contact, max(length, 500)) == (contact, length)
    }
  }
}

test "every account that comes with a trench has something to mend" {
  for trench in Trench.all {
    for account in trench.dossier().accounts {
      expect not verdict.problems_with(Section.finished(account.clips), trench.record()).is_empty()
    }
  }
}

// On the wall, the brown silt lies on the second bank in two ways: on its undisturbed foot, and
// further right on its worn crest.
test "a crest that's dug in place of worn is reported as dug, and the digging is blamed" {
  record = Trench.east_bank.record()
  var clips = copy record.wall.clips
  clips[6].work = :channel
  story = Section.finished(clips)
  problems = verdict.problems_with(story, record)
  crest = Contact { upper: :brown_silt, lower: :second_bank, face: :worn }
  expect problems == [:other_face(crest, :dug)]
  expect blame.culprits(problems[0], story, record) == [5, 6, 7]
}
