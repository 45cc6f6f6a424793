// A slow model of one column, which keeps the history of each millimeter of soil. It shares nothing
// with the real one but the height of a clip's line.
import ./clips { Clip, Finish }
import ./column { Act, Face }
import ./layers { Layer }
import ./measures { Along }

// Only a grain that a cut has come down to has a scar.
pub data Grain { layer: Layer, laid: Act, sealed: Act? = none, scar: (Act, Face)? = none }

pub data LostGrain { height: Int, layer: Layer, laid: Act, cut: Act }

// The grains go from the rock upward.
pub data Pile { rock: Int, grains: List<Grain> = [], lost: List<LostGrain> = [] }

pub fn pile_at(clips: [Clip], rock: Int, x: Along, until: Int, finish: Finish = :rippled) -> Pile {
  var pile = Pile { rock }
  for year in 700..until by 5 {
    for is_cutting_turn in [true, false] {
      for index, clip in clips {
        if year < clip.span.start or year >= clip.span.end { continue }
        if (clip.work is :channel | :wear) != is_cutting_turn { continue }
        steps_left = (clip.span.end - year) / 5
        gap = max(clip.target(x, finish) - rock, 0) - pile.grains.size
        count = (gap.abs() + steps_left - 1) / steps_left
        act = Act { clip: index, year }
        match clip.work {
          :silt(layer) | :bank(layer) => if gap > 0 { pile.add(count, layer, act) }
          :channel => if gap < 0 { pile.remove(count, :dug, act) }
          :wear => if gap < 0 { pile.remove(count, :worn, act) }
        }
      }
    }
  }

  pile
}

fn Pile.add(edit self, count: Int, layer: Layer, act: Act) {
  for edit grain in @grains {
    if grain.sealed is none and grain.layer != layer { grain.sealed = act }
  }

  for _ in 0..count { @grains.push(Grain { layer, laid: act }) }
}

fn Pile.remove(edit self, count: Int, face: Face, cut: Act) {
  for _ in 0..count {
    grain = @grains.pop() else panic("the cut went into the rock")
    @lost.push(LostGrain {
      height: @rock + @grains.size,
      layer: grain.layer,
      laid: grain.laid,
      cut,
    })
  }

  if edit @grains.last() is some(exposed) { exposed.scar = (cut, face) }
}
