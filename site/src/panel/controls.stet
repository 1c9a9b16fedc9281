// The controls beside the map.
import icons { Icon }
import ../desk

pub view SeasonSwitch() {
  <label class="season-switch">
    <input
      type="checkbox"
      role="switch"
      aria-label="Summer, leaves on"
      checked={desk.conditions.season == :summer}
      on.change={desk.set_season(if checked { :summer } else { :winter })}
    />
    <span class="off">
      <Icon name={icons.snowflake}/><b>"Winter"</b><small>"Leaves off"</small>
    </span>
    <span class="on"><Icon name={icons.leaf}/><b>"Summer"</b><small>"Leaves on"</small></span>
  </label>
}
