// The story's clips, each on its own row, under a ruler of years.
import ./transport { Transport }
import ./swatch { Swatch }
import ../rules/clips { Clip }
import ../rules/finds { Find }
import ../rules/measures { first_year, last_year, step_years }
import ../state/desk
import ../state/evidence { Finding }
import ../state/playhead
import ../wording/names

pub view Timeline() {
  live order =
    List.filled_by(desk.clips.size, index => index).sorted_by(index => desk.clips[index].span.start)

  <section class="timeline" aria-label="Timeline">
    <div class="toolbar"><Transport/></div>
    <div class="tracks">
      <Ruler/>
      <ol class="rows">
        for index in @order {
          clip = desk.clips.get(index) else continue
          <Row index={index} clip={clip}/>
        }
      </ol>
      <div class="overlay"><div class="playhead" style.left="{percent(playhead.year)}%"></div></div>
    </div>
  </section>
}

// How far along the timeline a year is.
fn percent(year: Int) -> F64 { F64(year - first_year) * 100.0 / F64(last_year - first_year) }

view Ruler() {
  <div class="ruler">
    for year in first_year..=last_year by 100 {
      <span aria-hidden="true" style.left="{percent(year)}%">"{year}"</span>
    }
    <input
      type="range"
      aria-label="Year"
      min={first_year}
      max={last_year}
      step={step_years}
      value={playhead.year}
      on.input={playhead.go_to(value)}
    />
  </div>
}

view Row(index: Size, clip: Clip) {
  live charges = evidence.marked.filter(finding => finding.culprits.has(index))

  <li
    class="clip-row"
    class.blamed={not @charges.is_empty()}
    class.running={clip.span.has(playhead.year)}
  >
    <span class="name">
      <Swatch work={clip.work}/>
      <span class="title">{names.title(clip)}</span>
      <Charges findings={@charges}/>
    </span>
    <div class="lane">
      for finding in @charges {
        if finding.problem is :sealed_early(find, _, seal) and seal.clip == index {
          <TooSoon find={find} sealed={seal.year}/>
        }
      }
      <div
        class="clip {clip.work.kind().name}"
        style.left="{percent(clip.span.start)}%"
        style.right="{100.0 - percent(clip.span.end)}%"
        style.background-color={clip.work.layer()?.color}
      >
        <span class="years" class.before={clip.span.end > 1500}>{names.years(clip.span)}</span>
      </div>
    </div>
  </li>
}

// The numbers of the findings that blame a clip. There's only room for three.
view Charges(findings: [Finding]) {
  shown = if findings.size > 3 { 2 } else { findings.size }

  <span class="charges">
    for finding in findings[..shown] { <span class="flag">"{finding.number}"</span> }
    if shown < findings.size { <small>"+{findings.size - shown}"</small> }
  </span>
}

// The years by which a clip comes too soon for a find.
view TooSoon(find: Find, sealed: Int) {
  <div
    class="too-soon"
    style.left="{percent(sealed)}%"
    style.right="{100.0 - percent(find.made)}%"
    data-tip="{find.name}, made in {find.made} or later"
  ></div>
}
