// What an invented trench is made of, and short ways to write one down.
import ../rules/accounts { Account }
import ../rules/clips { Clip, Line, Span, Work }
import ../rules/finds { Find, FindYear }
import ../rules/layers { Layer }
import ../rules/measures { Along, Height, Point, Year }

// The recorded wall is whatever `true_clips` build, so every trench has a story that fits.
pub data Dossier { true_clips: List<Clip>, finds: List<Find>, accounts: List<Account> }

pub fn clip(
  work: Work,
  years: (Year, Year),
  left: (Along, Height),
  right: (Along, Height),
  name: Str = "",
) -> Clip {
  line = Line {
    left: Point { x: left.0, height: left.1 },
    right: Point { x: right.0, height: right.1 },
  }

  Clip { work, span: Span { start: years.0, end: years.1 }, line, name }
}

pub fn find(name: Str, made: FindYear, layer: Layer, at: (Along, Height)) -> Find {
  Find { name, layer, at: Point { x: at.0, height: at.1 }, made }
}

// The same clips in other years, which are given for each in turn. A none leaves its clip out.
pub fn retimed(clips: [Clip], years: [(Year, Year)?]) -> List<Clip> {
  require years.size == clips.size

  var changed = List<Clip>()
  for index, original in clips {
    (start, end) = years[index] else continue
    changed.push(Clip { ..original, span: Span { start, end } })
  }

  changed
}
