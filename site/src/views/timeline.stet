// The story's clips, each on its own row, under a ruler of years.
import ./transport { Transport }
import ./swatch { Swatch }
import ../rules/clips { Clip }
import ../rules/measures { first_year, last_year, step_years }
import ../state/desk
import ../state/playhead
import ../wording/names

pub view Timeline() {
  live order =
    List.filled_by(desk.clips.size, index => index).sorted_by(index => desk.clips[index].span.start)

  <section class="timeline" aria-label="Timeline">
    <div class="toolbar"><Transport/></div>
    <div class="tracks">
      <Ruler/>
      <ol class="rows">
        for index in @order {
          clip = desk.clips.get(index) else continue
          <Row clip={clip}/>
        }
      </ol>
      <div class="overlay"><div class="playhead" style.left="{percent(playhead.year)}%"></div></div>
    </div>
  </section>
}

// How far along the timeline a year is.
fn percent(year: Int) -> F64 { F64(year - first_year) * 100.0 / F64(last_year - first_year) }

view Ruler() {
  <div class="ruler">
    for year in first_year..=last_year by 100 {
      <span aria-hidden="true" style.left="{percent(year)}%">"{year}"</span>
    }
    <input
      type="range"
      aria-label="Year"
      min={first_year}
      max={last_year}
      step={step_years}
      value={playhead.year}
      on.input={playhead.go_to(value)}
    />
  </div>
}

view Row(clip: Clip) {
  <li class="clip-row" class.running={clip.span.has(playhead.year)}>
    <span class="name"><Swatch work={clip.work}/><span>{names.title(clip)}</span></span>
    <div class="lane">
      <div
        class="clip {clip.work.kind().name}"
        style.left="{percent(clip.span.start)}%"
        style.right="{100.0 - percent(clip.span.end)}%"
        style.background-color={clip.work.layer()?.color}
      >
        <span class="years" class.before={clip.span.end > 1500}>{names.years(clip.span)}</span>
      </div>
    </div>
  </li>
}
