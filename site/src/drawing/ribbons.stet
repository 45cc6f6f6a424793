// Shapes that have one band of heights in each column, such as water or the soil that a cut took.
import ./frame { Scale }
import ../rules/column { Column }
import ../rules/layers { Layer }
import ../rules/likeness
import ../rules/measures { Band, column_spacing }
import ../rules/section { Section }

// What a cut took from one layer.
pub data Ghost { key layer: Layer, area: Text }

// Draws each run of columns that have a band as one shape.
pub fn ribbon(bands: [Band?], scale: Scale) -> Text {
  var path = "", tops = List<Text>(), bottoms = List<Text>()
  for index in 0..=bands.size {
    if index < bands.size and bands[index] is some(band) {
      tops.push(scale.corner(index, band.top))
      bottoms.push(scale.corner(index, band.bottom))
    } else if not tops.is_empty() {
      path.add("M{tops.join(" ")} {bottoms.reversed().join(" ")}Z")
      (tops, bottoms) = ([], [])
    }
  }

  path
}

pub fn ghosts_of(cut: Size, section: Section) -> List<Ghost> {
  section.destroyed_by(cut).keys().map(layer => {
    bands = section.columns.map(column => lost_band(column, cut, layer))
    Ghost { layer, area: ribbon(bands, frame.scale_for(section.columns)) }
  })
}

fn lost_band(column: Column, cut: Size, layer: Layer) -> Band? {
  losses = column.losses.filter(loss => loss.cut.clip == cut and loss.layer == layer)
  Band {
    bottom: try losses.map(loss => loss.bottom).min(),
    top: try losses.map(loss => loss.top).max(),
  }
}

// A thin strip for each place where two walls differ.
pub fn unlike_parts(story: [Column], wall: [Column]) -> Text {
  scale = frame.scale_for(wall)
  strip = scale.x_of(column_spacing)
  var path = ""
  for index, column in story {
    for band in likeness.differences(column, wall[index]) {
      path.add(
        "M{scale.corner(index, band.top)}m{-strip / 2.0} 0h{strip}V{frame.y_of(band.bottom).to_fixed(1)}h{-strip}Z"
      )
    }
  }

  path
}
