// The controls beside the map.
import icons { Icon }
import ../desk
import ../rules/sight

pub view SeasonSwitch() {
  <label class="season-switch">
    <input
      type="checkbox"
      role="switch"
      aria-label="Summer, leaves on"
      checked={desk.conditions.season == :summer}
      on.change={desk.set_season(if checked { :summer } else { :winter })}
    />
    <span class="off">
      <Icon name={icons.snowflake}/><b>"Winter"</b><small>"Leaves off"</small>
    </span>
    <span class="on"><Icon name={icons.leaf}/><b>"Summer"</b><small>"Leaves on"</small></span>
  </label>
}

pub view RangeSlider() {
  <div class="range">
    <label for="range">"Instrument range"</label>
    <output for="range">"{desk.conditions.range.with_commas()} ft"</output>
    <input
      id="range"
      type="range"
      min={sight.min_range}
      max={sight.max_range}
      step="10"
      value={desk.conditions.range}
      on.input={desk.set_range(value)}
    />
    <small>"The longest shot, to a corner or along the loop."</small>
  </div>
}
