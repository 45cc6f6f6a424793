// The drawing of the wall, in each of its looks.
import ./at_work { AtWork }
import ./line_handles { Ghosts, LineHandles }
import ./marks { Finds, Pins, WrongContacts }
import ./scenery { Backdrop, Scales }
import ./soil { Ground }
import ../drawing/frame
import ../drawing/labels { labels_for }
import ../drawing/places { places_of }
import ../drawing/ribbons { unlike_parts }
import ../drawing/strata { Strata, strata_of }
import ../rules/measures { last_year }
import ../state/desk
import ../state/editor
import ../state/evidence
import ../state/picture
import ../state/playhead

pub view Wall() {
  live is_judged = picture.look is :story and playhead.year == last_year
  live marks = evidence.marked.map(finding => {
    places_of(finding.problem, finding.number, evidence.finished, evidence.record)
  })

  <svg id="wall" viewBox="0 0 {frame.width} {frame.height}" role="img" aria-label="The trench wall">
    <Backdrop/>
    <Ground wall={evidence.record.wall} strata={picture.strata} legend={desk.legend}/>
    if picture.look is :found { <LayerNames/> } else { <ClipMarks strata={picture.strata}/> }
    if picture.look is :both { <Comparison/> }
    <Scales scale={picture.scale}/>
    if @is_judged { <WrongContacts marks={@marks}/> }
    <Finds finds={picture.finds} year={playhead.year} scale={picture.scale}/>
    if @is_judged { <Pins marks={@marks}/> }
    if editor.selected is some(index) and editor.clips.get(index) is some(clip) {
      <LineHandles index={index} clip={clip}/>
    }
  </svg>
}

// Marks the work of the selected clip, and of those that are running.
view ClipMarks(strata: Strata) {
  for index, clip in editor.clips key index {
    is_running = clip.span.has(playhead.year)
    if clip.work.is_cut() and (is_running or editor.selected == index) {
      <Ghosts cut={index} section={picture.section}/>
    }
    if is_running { <AtWork clip={clip} section={picture.section}/> }
  }
  for bed in strata.beds if editor.selected == bed.clip { <path class="outline" d={bed.edges}/> }
}

view LayerNames() {
  live labels = labels_for(desk.trench.layers(), evidence.record, desk.legend)

  for label in @labels {
    <text
      class="layer-name"
      x={picture.scale.x_of(label.at.x)}
      y={frame.y_of(label.at.height) + 5.0}
    >
      {desk.legend.entry(label.layer).name}
    </text>
  }
}

// The recorded boundaries over the story's soil. Only a finished wall can be said to differ.
view Comparison() {
  live recorded = strata_of(evidence.record.wall).beds.map(bed => bed.edges).join("")

  if playhead.year == last_year {
    <path
      class="unlike"
      d={unlike_parts(evidence.finished.columns, evidence.record.wall)}
      fill="url(#texture-unlike)"
    />
  }
  <path class="recorded-halo" d={@recorded}/>
  <path class="recorded" d={@recorded}/>
}
