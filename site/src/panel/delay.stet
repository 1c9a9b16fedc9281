// The plan in both seasons, side by side.
import ../desk
import ../map/drawing { outline }
import ../map/lines { SightLines }
import ../rules/farm
import ../rules/survey { Survey }
import ../words/summary

pub view DelayCheck() {
  <section>
    <h2>"Does it survive a delay?"</h2>
    <p class="verdict">{summary.delay_verdict(desk.both_seasons)}</p>
    <div class="insets">
      <Inset survey={desk.both_seasons.winter}/><Inset survey={desk.both_seasons.summer}/>
    </div>
  </section>
}

view Inset(survey: Survey) {
  season = survey.conditions.season

  <figure class="inset {season.name}" class.failing={not survey.is_complete()}>
    <svg viewBox="0 0 {farm.width} {farm.height}" aria-hidden="true">
      <polygon class="parcel" points={outline(farm.corners.map(it => it.at))}/>
      for obstacle in farm.obstacles key obstacle.name {
        <polygon class={obstacle.kind.name} points={outline(obstacle.shape.vertices())}/>
      }
      <SightLines survey={survey}/>
      for it in survey.corners key it.corner.number {
        <circle class.missed={not it.is_covered()} cx={it.corner.at.x} cy={it.corner.at.y} r="24"/>
      }
    </svg>
    <figcaption>
      <b>{season.name}</b>
      <span>{summary.tally(survey)}</span>
    </figcaption>
  </figure>
}
