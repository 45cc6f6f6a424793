// Shows a clip while it runs: water over settling silt or in a flood, laborers on a bank or in a
// channel, and rain on a surface that's wearing away.
import ../drawing/activity { floodwater, is_flood, water_for, work_places }
import ../drawing/frame
import ../drawing/ribbons { ribbon }
import ../drawing/strata { skyline }
import ../rules/clips { Clip }
import ../rules/measures { Band, Point }
import ../rules/section { Section }
import ../state/picture
import ../state/playhead

pub view AtWork(clip: Clip, section: Section) {
  <g class="at-work" class.moving={playhead.is_playing}>
    match clip.work {
      :silt(_) => <Water bands={water_for(clip, section)}/>
      :bank(_) => for turn, place in work_places(clip, section, 5) key turn {
        <Laborer place={place} is_digging={false}/>
      }
      :channel if is_flood(clip) => <Water bands={floodwater(clip, section)}/>
      :channel => for turn, place in work_places(clip, section, 3) key turn {
        <Laborer place={place} is_digging={true}/>
      }
      :wear => for turn, place in work_places(clip, section, 14) key turn {
        <g transform={standing_on(place)}>
          <path class="rain" d="M{22 + turn % 3 * 4} {-88 - turn % 3 * 16}L1-4"/>
        </g>
      }
    }
  </g>
}

view Water(bands: List<Band?>) {
  <path class="water" d={ribbon(bands, picture.scale)}/>
  <path class="ripple" d={skyline(bands.map(band => band?.top), picture.scale)}/>
}

// A digger swings a hoe, and a builder carries a basket of earth.
view Laborer(place: Point, is_digging: Bool) {
  <g class="laborer" transform={standing_on(place)}>
    if is_digging {
      <path d="M-7 0l5-17 6 17M-2-17l6-15"/>
      <circle cx="6" cy="-38" r="3"/>
      <path class="hoe" d="M3-29l9 6 13 5-3 8"/>
    } else {
      <g class="bearer">
        <path d="M-6 0l6-18 6 18M0-18v-15M0-31l8-5-2-9"/>
        <circle cy="-38" r="3"/>
        <path class="basket" d="M-6-44h12l3-6q-9-5-18 0Z"/>
      </g>
    }
  </g>
}

fn standing_on(place: Point) -> Text {
  "translate({picture.scale.x_of(place.x).to_fixed(0)} {frame.y_of(place.height).to_fixed(0)})"
}
