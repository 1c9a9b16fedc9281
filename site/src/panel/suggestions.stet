// The fewest setups that the search can find, as a score to match or a plan to borrow.
import worker
import ../desk
import ../hand
import ../rules/plan { Plan, Terms }
import ../rules/search { fewest_setups }
import ../rules/sight { Season }
import ../saves
import ../words/no_plan { why_no_plan }

pub view Suggestions() {
  <section class="suggestions">
    <h2>"How few would do?"</h2>
    <ParcelCheckbox/>
    // The key starts the search over, so that a plan for other terms is never on offer.
    <Search key={desk.terms} terms={desk.terms}/>
  </section>
}

view ParcelCheckbox() {
  claim never uses Storage except [saves.revise]
  claim never uses hand.hold except [saves.follow_other_tab]

  <label>
    <input
      type="checkbox"
      checked={desk.terms.stays_on_parcel}
      on.change={desk.set_stays_on_parcel(checked)}
    />
    "Stay on the parcel"
  </label>
}

view Search(terms: Terms) {
  var found: List<Plan>? = none

  task search {
    // This waits for the slider to come to rest.
    await sleep(300ms)
    wanted = copy terms
    answers = await all_of(Season.all, season => {
      await worker.run(() => fewest_setups(wanted, season)) else fewest_setups(wanted, season)
    })

    @found = answers.filter_map(it => it)
  }

  if @found is some(plans) {
    <Offers plans={plans}/>
    for season in Season.all {
      if plans.any(it => it.conditions.season == season) { continue }
      <p class="no-plan">{why_no_plan(terms.pins, season)}</p>
    }
  } else {
    <p>"Trying tripods all over the farm…"</p>
  }
}

view Offers(plans: [Plan]) {
  if plans.is_empty() { return }

  counts = plans.map(it => "{it.stations.size} in {it.conditions.season.name}").join(" and ")

  <p>
    "At this range, a quick search gets by with " <b>{counts}</b>
    ". It doesn’t try every spot, so you may beat it."
  </p>
  <div class="buttons">
    for suggestion in plans key suggestion.conditions.season {
      <button on.click={desk.borrow(suggestion)}>
        "Use {suggestion.conditions.season.name} plan"
      </button>
    }
  </div>
}
