import ./drawing/frame
import ./drawing/strata
import ./rules/section { Section }
import ./state/playhead
import ./trenches/trenches { Trench }
import ./views/scenery { Backdrop, Scales }
import ./views/soil { Ground, Textures }

view Page() {
  <main>
    <Textures/>
    for trench in Trench.all { <Wall trench={trench}/> }
    <button on.click={playhead.play_or_pause()}>
      if playhead.is_playing { "Pause" } else { "Play" }
    </button>
    <input
      type="range"
      aria-label="Year"
      min="700"
      max="1700"
      step="5"
      value={playhead.year}
      on.input={playhead.go_to(value)}
    />
    <output>"{playhead.year}"</output>
  </main>
}

view Wall(trench: Trench) {
  live section = Section(trench.dossier().true_clips, playhead.year)

  <svg viewBox="0 0 {frame.width} {frame.height}" role="img" aria-label={trench.title}>
    <Backdrop/>
    <Ground section={@section} strata={strata.strata_of(@section)}/>
    <Scales/>
  </svg>
}
