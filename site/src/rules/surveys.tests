// Short ways to write surveys, for the tests.
import colors
import ./clips { Clip }
import ./contacts { Contact }
import ./finds { Find }
import ./layers { Layer }
import ./measures { Along, Height, Point }
import ./profiles { Profile, Row }
import ./records { Mark }
import ./section { Section }
import ./sketches { Sketch, flat }
import ./survey { Stratum, Survey }
import ./column
import ./walls
import ../trenches/trenches { Trench }

pub const clay = Layer.own(0)
pub const fill = Layer.own(1)
pub const topsoil = Layer.own(2)

pub fn level(left: Along, right: Along, height: Height) -> Profile {
  [Row { x: left, height }, Row { x: right, height }]
}

pub fn stratum(id: Size, name: Str, top: Profile) -> Stratum {
  Stratum { id, name, color: colors.rgb(128, 96, 64), texture: :silt, top }
}

// A ditch in clay, which is filled and then covered.
pub fn north_cut() -> Survey {
  ditch: Profile = [
    Row { x: 0, height: 1500 },
    Row { x: 4000, height: 1500, face: :dug },
    Row { x: 5000, height: 900, face: :dug },
    Row { x: 7000, height: 900, face: :dug },
    Row { x: 8000, height: 1500 },
    Row { x: 12_000, height: 1500 },
  ]
  Survey {
    title: "North cut",
    bedrock: level(0, 12_000, 500),
    strata: [
      stratum(0, "Blue clay", ditch),
      stratum(1, "Ditch fill", level(4000, 8000, 1500)),
      stratum(2, "Topsoil", level(0, 12_000, 2500)),
    ],
    marks: [],
  }
}

pub fn north_cut_story() -> List<Clip> {
  [
    flat(:silt(clay), 800, 900, 1500, 0, 12_000),
    flat(:channel, 950, 960, 900, 5000, 7000),
    flat(:silt(fill), 1000, 1100, 1500, 4000, 8000),
    flat(:silt(topsoil), 1200, 1400, 2500, 0, 12_000),
  ]
}

// What these clips build in a measured trench.
pub fn told_in(survey: Survey, clips: [Clip]) -> Section {
  Section.finished(walls.bedrock_of(survey.wall()), Trench.own(survey).finish(), clips)
}

// A sketch's clip, with a measured trench's layer. Its ids start at `first_id`.
pub fn own_clip(sketch: Sketch, first_id: Size = 0) -> Clip {
  Clip { ..sketch.clip(), work: sketch.clip().work.laying(:own(first_id + sketch.layer)) }
}

pub fn bell() -> Find {
  Find { name: "Bronze bell", layer: fill, at: Point { x: 6000, height: 1200 }, made: 1150 }
}

// The same find, as a row of a register.
pub const bell_row = "Bronze bell, 1150, Ditch fill, 6, 1.2"

pub fn doubting(contacts: [Contact]) -> List<Mark> {
  contacts.map(contact => Mark { contact, is_doubtful: true })
}

// A row to generate. Its places are few, so that lines often cross, touch or nearly do.
pub data Stride {
  run: Int where 1 <= it <= 30,
  half_meters: Int where 0 <= it <= 9,
  extra: Int where 0 <= it <= 30,
  face: column.Face,
}

pub data Outline { first: Stride, second: Stride, more: List<Stride> }

pub fn Outline.profile(self) -> Profile {
  var rows = List<Row>(), x = -50
  for stride in [@first, @second] + @more[..min(@more.size, 10)] {
    x += stride.run * 50
    rows.push(Row { x, height: stride.half_meters * 500 + stride.extra, face: stride.face })
  }

  rows
}

// A survey to generate, on sloping rock. A layer of it may have no soil.
pub data Plan { length: Int where 2000 <= it <= 8000, outlines: List<Outline> }

pub fn Plan.survey(self) -> Survey {
  Survey {
    title: "Test pit",
    bedrock: [Row { x: 0, height: 200 }, Row { x: @length, height: 700 }],
    strata: List.filled_by(
      min(@outlines.size, 20),
      id => stratum(id, "Layer {id}", @outlines[id].profile()),
    ),
    marks: [],
  }
}
