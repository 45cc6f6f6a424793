// The buttons that play the story.
import icons { Icon }
import ../rules/measures { first_year, last_year }
import ../state/playhead

pub view Transport() {
  <div class="transport">
    <button class="primary" on.click={playhead.play_or_pause()}>
      if playhead.is_playing {
        <Icon name={icons.pause}/>"Pause"
      } else {
        <Icon name={icons.play}/>"Play"
      }
    </button>
    <button
      class="icon ghost"
      aria-label="Go to the start"
      data-tip="Go to the start"
      on.click={playhead.go_to(first_year)}
    >
      <Icon name={icons.skip_back}/>
    </button>
    <button
      class="icon ghost"
      aria-label="Go to the end"
      data-tip="Go to the end"
      on.click={playhead.go_to(last_year)}
    >
      <Icon name={icons.skip_forward}/>
    </button>
  </div>
}
