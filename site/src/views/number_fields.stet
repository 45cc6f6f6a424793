// Fields that go back to showing their number after each entry. One that isn't tied to a var would
// keep any text that doesn't read as a number. Stet can't tie a field to a generic var.
import ../rules/measures { step_years, wall_width }

type Meters = Decimal(2)

pub view YearField(label: Str, year: Int, on.enter: Int) {
  var typed: Int? = year

  task follow {
    restart on year

    @typed = year
  }

  fn confirm() {
    if @typed is some(entry) { on.enter(entry) }
    @typed = year
  }

  <label>
    {label}<input type="number" step={step_years} value={edit @typed} on.change={confirm()}/>
  </label>
}

// Its length is in millimeters, and is shown and typed in meters.
pub view LengthField(label: Str, length: Int, on.enter: Int) {
  var typed: Meters? = in_meters(length)

  task follow {
    restart on length

    @typed = in_meters(length)
  }

  fn confirm() {
    if @typed is some(entry) { on.enter(millimeters(entry)) }
    @typed = in_meters(length)
  }

  <label>{label}<input inputmode="decimal" value={edit @typed} on.change={confirm()}/></label>
}

fn in_meters(length: Int) -> Meters { Meters.units(length / 10) }

// Anything longer than the wall would only be stopped at its edge.
fn millimeters(length: Meters) -> Int { length.units.clamp(0, wall_width / 10) * 10 }
