// The main picture: the trench wall, as the open story has built it by the year at the playhead.
import ./marks { Finds, Flags }
import ./scenery { Backdrop, Scales }
import ./soil { Ground }
import ../drawing/frame
import ../drawing/strata { strata_of }
import ../rules/measures { last_year }
import ../rules/section { Section }
import ../state/editor
import ../state/playhead

pub view Stage() {
  live section = Section(editor.clips, playhead.year)
  live strata = strata_of(@section)

  <div class="stage">
    <svg
      id="wall"
      viewBox="0 0 {frame.width} {frame.height}"
      role="img"
      aria-label="The trench wall"
    >
      <Backdrop/>
      <Ground section={@section} strata={@strata}/>
      <Scales/>
      <Finds section={@section}/>
      if playhead.year == last_year { <Flags/> }
    </svg>
    <div class="caption"><strong class="year">"{playhead.year}" <small>" CE"</small></strong></div>
  </div>
}
