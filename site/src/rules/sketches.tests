// Short ways to write clips, for the tests of the rules.
import ./clips { Clip, Finish, Line, Span, Work }
import ./layers { Layer }
import ./measures { Along, Height, Point, Year }
import ./section { Section }
import ../trenches/invented { bedrock }

// A clip with a level line, which crosses the whole wall unless it's given ends.
pub fn flat(
  work: Work,
  start: Year,
  end: Year,
  height: Height,
  left: Along = 0,
  right: Along = 24_000,
) -> Clip {
  line = Line { left: Point { x: left, height }, right: Point { x: right, height } }
  Clip { work, span: Span { start, end }, line }
}

// What these clips build on the invented trenches' rock.
pub fn built(clips: [Clip], until: Year = 1700, finish: Finish = :rippled) -> Section {
  Section(bedrock(), finish, clips, until)
}

// Clay, and then silt, with a channel through both that's filled with sand.
pub fn pond() -> List<Clip> {
  [
    flat(:silt(:marsh_clay), 800, 900, 1500),
    flat(:silt(:gray_silt), 1000, 1100, 2500),
    flat(:channel, 1100, 1110, 1000, 10_000, 13_000),
    flat(:silt(:channel_sand), 1200, 1300, 2300),
  ]
}

// Sketches crowd the start of the timeline or its end, or are spread over all of it.
pub type Era = early | late | spread

pub const few_layers = [Layer.marsh_clay, :first_bank, :gray_silt]

// A clip to generate. It has few years and layers to choose from, so that clips often meet.
pub data Sketch {
  kind: Int where 0 <= it < 4,
  layer: Int where 0 <= it < 3,
  era: Era,
  start: Int where 0 <= it < 12,
  steps: Int where 1 <= it <= 6,
  half_meters: Int where 0 <= it <= 10,
  tilt: Int where -2 <= it <= 2,
  third: Int where 0 <= it <= 3,
}

pub fn Sketch.clip(self) -> Clip {
  layer = few_layers[@layer]
  work = [Work.silt(layer), :bank(layer), :channel, :wear][@kind]
  (start, end) = match @era {
    :early => (700 + @start * 5, 700 + (@start + @steps) * 5)
    :late => (1700 - (@start + @steps) * 5, 1700 - @start * 5)
    :spread => (700 + @start * 85, min(700 + (@start + @steps) * 85, 1700))
  }

  (left, right) = if @third == 3 { (0, 24_000) } else { (@third * 8000, @third * 8000 + 8000) }
  line = Line {
    left: Point.nearest(left, @half_meters * 500),
    right: Point.nearest(right, @half_meters * 500 + @tilt * 700),
  }

  Clip { work, span: Span { start, end }, line }
}
