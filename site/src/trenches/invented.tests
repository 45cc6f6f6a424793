import ../rules/blame
import ../rules/clips { Clip }
import ../rules/column { Face }
import ../rules/contacts { Contact }
import ../rules/sketches { built }
import ../rules/verdict

test "every trench has a story that fits it" {
  for trench in Invented.all {
    record = trench.record()
    expect verdict.problems_with(built(trench.dossier().true_clips), record) == []
  }
}

test "every find is drawn inside its own layer" {
  for trench in Invented.all {
    record = trench.record()
    for find in record.finds {
      expect record.wall[find.at.column()].patch_at(find.at.height)?.layer == find.layer
    }
  }
}

test "no recorded contact is too short to see" {
  for trench in Invented.all {
    for contact, length in contacts.lengths(trench.record().firm_touches) {
      expect (contact, max(length, 500)) == (contact, length)
    }
  }
}

test "every account that comes with a trench has something to mend" {
  for trench in Invented.all {
    for account in trench.dossier().accounts {
      expect not verdict.problems_with(built(account.clips), trench.record()).is_empty()
    }
  }
}

// On the wall, the brown silt lies on the second bank in two ways: on its undisturbed foot, and
// further right on its worn crest.
test "a crest that's dug in place of worn is reported as dug, and the digging is blamed" {
  trench = Invented.east_bank
  record = trench.record()
  var clips = copy trench.dossier().true_clips
  clips[6].work = :channel
  story = built(clips)
  problems = verdict.problems_with(story, record)
  crest = Contact { upper: :brown_silt, lower: :second_bank, face: :worn }
  expect problems == [:other_face(crest, :dug)]
  expect blame.culprits(problems[0], story, record) == [5, 6, 7]
}

// Ways to get one clip wrong, and leave its line alone.
fn slips_of(clip: Clip) -> List<Clip> {
  var slips = List<Clip>()
  for steps in [-100, -30, -10, 10, 30, 100] {
    slips.push(Clip { ..clip, span: clip.span.moved(:whole, steps) })
  }

  if clip.work is :channel { slips.push(Clip { ..clip, work: :wear }) }
  if clip.work is :wear { slips.push(Clip { ..clip, work: :channel }) }
  slips
}

// In how many columns the wall has `recorded`, and the story has its two layers with this face.
fn times_in_place(face: Face, recorded: Contact, story: Section, record: Record) -> Int {
  record.touches_of(recorded).count(place => {
    patches = story.columns[place.column].patches
    List.filled_by(patches.size, i => i).any(i => {
      i > 0
        and (patches[i].layer, patches[i - 1].layer) == (recorded.upper, recorded.lower)
        and patches[i - 1].face == face
    })
  })
}

test "one clip in the wrong years or of the wrong kind is blamed, and its faces are told truly" {
  set_time_limit(120s)
  for trench in Invented.all {
    record = trench.record()
    for index, clip in trench.dossier().true_clips {
      for slip in slips_of(clip) {
        var clips = copy trench.dossier().true_clips
        clips[index] = slip
        story = built(clips)
        problems = verdict.problems_with(story, record)
        expect problems.is_empty()
          or problems.any(problem => blame.culprits(problem, story, record).has(index))

        for problem in problems {
          :other_face(recorded, told) = problem else continue
          times = Face.all.map(face => times_in_place(face, recorded, story, record))
          expect times_in_place(told, recorded, story, record) == times.max()
        }
      }
    }
  }
}
