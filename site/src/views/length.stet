import ../desk
import ../edition { longest_reel, shortest_reel }
import ../reel/times { clock, duration }
import ../rules/rule { longest_padding }
import ./slider { Slider }

pub view ReelLength() {
  live used = desk.highlights.length()

  <div class="length">
    <label>
      <span>"Allowed length"</span>
      <Slider
        class="slider"
        min={shortest_reel}
        max={longest_reel}
        step="15"
        aria-valuetext={clock(desk.edition.limit)}
        number={desk.edition.limit}
        on.set={desk.set_limit(value)}
      />
    </label>
    <p class="used">
      <b>{clock(@used)}</b>
      " of {clock(desk.edition.limit)}, {duration(desk.edition.limit - @used)} spare"
    </p>
    <label class="fill">
      <input
        type="checkbox"
        role="switch"
        checked={desk.edition.fills_slot}
        on.change={desk.set_fills_slot(checked)}
      />
      <span>"Fill the slot"</span>
    </label>
    <div class="padding-limit">
      <label>
        <span>"Padding limit"</span>
        <Slider
          class="slider"
          min="0"
          max={longest_padding}
          number={desk.edition.padding_limit}
          on.set={desk.set_padding_limit(value)}
        />
      </label>
      <b>"{desk.edition.padding_limit}s"</b>
      if desk.edition.fills_slot and 0 < @used < desk.edition.limit {
        <p class="hint unfilled">"Still short: every clip has reached the next ball or clip."</p>
      }
    </div>
  </div>
}
