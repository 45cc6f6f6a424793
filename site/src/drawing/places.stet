// Where on the wall each problem is marked.
import ./frame { Scale }
import ../rules/blame
import ../rules/contacts { Touch }
import ../rules/finds { Find }
import ../rules/measures { Point, column_spacing }
import ../rules/records { Record }
import ../rules/section { Section }
import ../rules/verdict { Problem }

// `wrong` is where the story has a contact that it shouldn't, and `wanted` is where the record has
// one that the story lacks.
pub data Places { key number: Int, wrong: List<Touch>, wanted: List<Touch>, flag: Point }

pub fn places_of(problem: Problem, number: Int, story: Section, record: Record) -> Places {
  // A face that's wrong in one place may be just what the wall has in another.
  recorded = Set.of(record.firm_touches.map(touch => (touch.column, touch.contact())))
  offending = blame.offending_touches(problem, story)
  wrong = offending.filter(touch => not recorded.has((touch.column, touch.contact())))
  wanted = wanted_touches(problem, record)
  flag = if wrong.is_empty() and wanted.is_empty() {
    find_in(problem, record).at
  } else {
    flag_point(if wrong.is_empty() { wanted } else { wrong }, number)
  }

  Places { number, wrong, wanted, flag }
}

fn wanted_touches(problem: Problem, record: Record) -> List<Touch> {
  match problem {
    :missing(layer) =>
      record.firm_touches.filter(touch => touch.upper.layer == layer or touch.lower?.layer == layer)
    :reversed(pair) | :apart(pair) => record.touches_between(pair)
    :other_face(contact, _) => record.touches_of(contact)
    :sealed_early(_, _, _) | :uncovered(_, _, _) | :adrift(_) | :unrecorded(_) => []
  }
}

// A problem that has no contact to mark is about a find, or the layer that should cover one.
fn find_in(problem: Problem, record: Record) -> Find {
  if problem is :sealed_early(find, _, _) | :uncovered(find, _, _) | :adrift(find) { return find }
  record.finds.first_where(find => problem == :missing(find.layer))
    else record.finds.first_where(
      find => find.cover_on(record.wall) is some(cover) and problem == :missing(cover)
    )
    else panic("the problem has no place")
}

// Problems often share a stretch of wall, so their flags take turns among several spots along it.
fn flag_point(touches: [Touch], number: Int) -> Point {
  tenths = [3, 7, 1, 9, 5][number % 5]
  touch = touches[touches.size * tenths / 10]
  Point.nearest(touch.column * column_spacing, touch.height())
}

// A path with a dot for each touch.
pub fn dotted(touches: [Touch], scale: Scale) -> Text {
  touches.map(touch => "M{scale.corner(touch.column, touch.height())}h.1").join("")
}
