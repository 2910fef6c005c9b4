// The playback controls, and the reel drawn to scale against its allowed length.
import icons { Icon }
import ../desk
import ../playback
import ../reel/times { clock }
import ./parts { tone }
import ./slider { Slider }

pub view Transport() {
  live is_empty = desk.clips.is_empty()

  <div class="transport">
    <div class="buttons">
      <button
        class="icon ghost"
        aria-label="Previous clip"
        data-tip="Previous clip"
        disabled={@is_empty}
        on.click={playback.previous_clip()}
      >
        <Icon name={icons.skip_back}/>
      </button>
      <button
        class="icon"
        aria-label={if playback.is_playing { "Pause" } else { "Play" }}
        disabled={@is_empty}
        on.click={playback.toggle()}
      >
        <Icon name={if playback.is_playing { icons.pause } else { icons.play }}/>
      </button>
      <button
        class="icon ghost"
        aria-label="Next clip"
        data-tip="Next clip"
        disabled={@is_empty}
        on.click={playback.next_clip()}
      >
        <Icon name={icons.skip_forward}/>
      </button>
      <span class="elapsed">{clock(playback.elapsed / 1000)}</span>
    </div>
    <Strip/>
    <select aria-label="Speed" value={playback.speed} on.change={playback.set_speed(value)}>
      for times in [1, 2, 4, 8] { <option value={times}>"{times}×"</option> }
    </select>
  </div>
}

view Strip() {
  live length = desk.highlights.length()
  live second = playback.elapsed / 1000

  fn percent(seconds: Int) -> F64 { 100.0 * F64(seconds) / F64(desk.edition.limit) }

  <div class="strip">
    for clip in desk.clips {
      <span
        class="piece {tone(clip.reasons[0].pick.source)}"
        style.left="{percent(clip.offset)}%"
        style.width="{percent(clip.span.length())}%"
      ></span>
    }
    if @length > 0 {
      <Slider
        class="position"
        aria-label="Position in the reel"
        aria-valuetext={clock(@second)}
        min="0"
        max={@length - 1}
        style.width="{percent(@length)}%"
        number={@second}
        on.set={playback.seek(value)}
      />
      <span class="playhead" style.left="{percent(playback.elapsed) / 1000.0}%"></span>
    }
  </div>
}
