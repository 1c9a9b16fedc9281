// A newspaper map for placing survey stations, so that every boundary corner can be seen.
import ./desk
import ./map/map { FarmMap }
import ./panel/controls { SeasonSwitch }

view Page() {
  <main class="light {desk.conditions.season.name}">
    <p class="masthead">
      <b>"Survey Sight Line Planner"</b><span>"Aldous Farm, Tamarack Road"</span>
    </p>
    <div class="spread">
      <figure><FarmMap/></figure>
      <aside><SeasonSwitch/></aside>
    </div>
  </main>
}
