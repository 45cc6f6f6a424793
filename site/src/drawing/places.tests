import ../rules/contacts { Contact, Pair }
import ../rules/sketches { Sketch, built, flat, pond }
import ../rules/surveys { Plan, doubting, own_clip, told_in }
import ../rules/verdict
import ../trenches/invented { Invented }

test "a reversed pair is marked where the story has it, and where the wall does" {
  record = Record(built(pond()[..2]).columns, [])
  story = built([flat(:silt(:gray_silt), 800, 900, 1000), flat(:silt(:marsh_clay), 900, 950, 2000)])
  places = places_of(:reversed(Pair { upper: :gray_silt, lower: :marsh_clay }), 1, story, record)

  // Each line crosses the wall, with a ripple of up to 31 mm.
  expect places.wrong.size == 241 and places.wrong.all(touch => (touch.height() - 1000).abs() <= 31)
  expect places.wanted.size == 241
    and places.wanted.all(touch => (touch.height() - 1500).abs() <= 31)
  expect places.flag.x == 16_800 and (places.flag.height - 1000).abs() <= 31
}

test "a missing layer that only a find names is flagged at that find" {
  find = Find { name: "Coin", layer: :lotus_peat, at: Point { x: 3000, height: 1400 }, made: 990 }
  wall = built(pond())
  expect places_of(:missing(:lotus_peat), 1, wall, Record(wall.columns, [find])).flag == find.at
}

test "every problem has a place, and a clip to blame unless its layer was left out" (
  trench: Invented,
  kept: u8,
  sketches: List<Sketch>,
) {
  record = trench.record()
  clips = trench.dossier().true_clips[..kept % trench.dossier().true_clips.size]
    + sketches.map(sketch => sketch.clip())
  story = built(clips)
  for index, problem in verdict.problems_with(story, record) {
    expect places_of(problem, index + 1, story, record).number == index + 1
    is_left_out = problem is :missing(layer) and clips.all(clip => clip.work.layer() != layer)
    expect blame.culprits(problem, story, record).is_empty() == is_left_out
  }
}

test "an undisturbed face is marked as wrong only where the wall doesn't have it too" {
  trench = Invented.east_bank
  record = trench.record()
  var clips = copy trench.dossier().true_clips
  clips.remove(6)
  crest = Contact { upper: :brown_silt, lower: :second_bank, face: :worn }
  wrong = places_of(:other_face(crest, :intact), 1, built(clips), record).wrong
  foot = record.touches_of(Contact { ..crest, face: :intact }).map(touch => touch.column)
  expect not wrong.is_empty() and wrong.count(touch => foot.has(touch.column)) == 0
}

test "no place is marked as wrong where the wall has the very same contact" (
  trench: Invented,
  dropped: u8,
  sketches: List<Sketch>,
) {
  record = trench.record()
  var clips = copy trench.dossier().true_clips
  clips.remove(dropped % clips.size)
  story = built(clips + sketches.map(sketch => sketch.clip()))
  found = Set.of(record.firm_touches.map(touch => (touch.column, touch.contact())))
  for problem in verdict.problems_with(story, record) {
    wrong = places_of(problem, 1, story, record).wrong
    expect wrong.count(touch => found.has((touch.column, touch.contact()))) == 0
  }
}

test "a missing cover whose contacts are all doubtful is flagged at the find that it leaves bare" {
  find = Find { name: "Coin", layer: :marsh_clay, at: Point { x: 3000, height: 1400 }, made: 990 }
  silt_on_clay = Contact { upper: :gray_silt, lower: :marsh_clay, face: :intact }
  record = Record(built(pond()[..2]).columns, [find], marks: doubting([silt_on_clay]))
  story = built(pond()[..1])
  expect verdict.problems_with(story, record) == [:missing(:gray_silt)]
  expect places_of(:missing(:gray_silt), 1, story, record).flag == find.at
}

test "every problem has a place on a measured wall, whatever is doubted" (
  plan: Plan,
  sketches: List<Sketch>,
  doubts: List<Bool>,
) {
  wall = plan.survey().wall()
  listed = Record(wall, []).firm_contacts()
  doubted = listed.filter(contact => doubts.get(listed.find(contact) else 0) == true)
  finds = wall[wall.size / 2].patches.map(patch => Find {
    name: "Coin",
    layer: patch.layer,
    at: Point.nearest(wall.size / 2 * 100, patch.bottom),
    made: 900,
  })

  record = Record(wall, finds, marks: doubting(doubted))
  clips = sketches.map(sketch => own_clip(sketch))
  story = told_in(plan.survey(), clips)
  for problem in verdict.problems_with(story, record) {
    places = places_of(problem, 1, story, record)
    expect places.flag.x <= plan.length
    expect places.wanted.all(touch => not doubted.has(touch.contact()))
    expect blame.culprits(problem, story, record).all(clip => clip < clips.size)
  }
}
