// The year that the page is showing, and playing through the years.
import ../rules/clips { Span }
import ../rules/measures { Year, first_year, last_year, nearest_step }

const usual_years_per_second = 80.0

// Watching a clip takes about this long, however short the clip is.
const seconds_to_watch = 2.5

pub var year: Year = last_year

// The year at which playing will stop, or none while it's paused.
var stop: Year? = none

var years_per_second = usual_years_per_second

pub live is_playing = @stop is not none

pub fn go_to(wanted: Int) {
  @stop = none
  @year = nearest_step(wanted)
}

// Playing from the end starts over.
pub fn play_or_pause() {
  if @is_playing { return go_to(@year) }
  if @year == last_year { @year = first_year }
  (@stop, @years_per_second) = (last_year, usual_years_per_second)
}

// Plays just one clip's years.
pub fn watch(span: Span) {
  (@year, @stop) = (span.start, span.end)
  @years_per_second = F64(span.end - span.start) / seconds_to_watch
}

task play {
  run while @is_playing

  var last_frame = await Window.next_frame(), years_due = 0.0
  while @stop is some(until) and @year < until {
    now = await Window.next_frame()

    // A hidden tab gets no frames, and shouldn't jump ahead when it's shown again.
    years_due += min(now - last_frame, 250.0) / 1000.0 * @years_per_second
    last_frame = now
    while years_due >= F64(measures.step_years) and @stop is some(end) and @year < end {
      years_due -= F64(measures.step_years)
      @year += measures.step_years
    }
  }

  @stop = none
}
