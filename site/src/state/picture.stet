// What the main picture shows.
import ./desk
import ./editor
import ./evidence
import ./playhead
import ../drawing/frame
import ../drawing/pins { Zoom }
import ../drawing/strata { strata_of }
import ../rules/column { Patch }
import ../rules/finds { Find }
import ../rules/measures { Point, last_year }
import ../rules/section { Section }
import ../rules/walls

pub table Look | label: Str {
  story        | "This story"
  found        | "As found"
  both         | "Compare"
}

pub var look = Look.story
pub var zoom = Zoom.desktop

task follow_width {
  loop {
    @zoom = if Window.matches_media("(width < 40rem)") { :phone } else { :desktop }
    await Window.wait_for(["resize"])
  }
}

// The story's section, in the playhead's year.
pub live section = if playhead.year == last_year {
  evidence.finished
} else {
  Section(evidence.bedrock, desk.finish, editor.clips, playhead.year)
}

pub live strata = strata_of(if @look is :found { evidence.record.wall } else { @section.columns })
pub live scale = frame.scale_for(evidence.record.wall)
pub live finds = evidence.record.finds.filter(find => is_reached(find))

// A find shows once its own layer has reached it. At the end they all show, even in thin air.
fn is_reached(find: Find) -> Bool {
  if playhead.year == last_year or patch_at(find.at)?.layer == find.layer { return true }

  // On a slope, the find's column may have its layer a little higher or lower.
  in_column = Point { ..find.at, height: find.height_on(evidence.record.wall) }
  patch_at(in_column)?.layer == find.layer
}

pub fn patch_at(point: Point) -> Patch? {
  walls.soil_at(point, if @look is :found { evidence.record.wall } else { @section.columns })
}

// The wall as it was found belongs to the end of the timeline.
pub fn show(wanted: Look) {
  @look = wanted
  if wanted is not :story { playhead.go_to(last_year) }
}

// The record has no past to scrub through, so leaving the end goes back to the story.
task leave_record {
  run while @look is :found and playhead.year != last_year

  @look = :story
}

// Problems are with the story's finished wall, so singling one out goes there.
pub fn single_out(finding: evidence.Finding) {
  evidence.toggle_spotlight(finding)
  if evidence.spotlight is none { return }
  playhead.go_to(last_year)
  if @look is :found { @look = :story }
}
