// Who is coming to a run, for a captain.
import avatar { Avatar }
import locale
import ../../src/availability { FreeGuide }
import ../../src/rosters { GoingRunner, Turnout }
import ./introduce_dialog { IntroduceDialog }

pub view TurnoutBadges(turnout: Turnout) {
  live unguided = turnout.runners.count(runner => runner.guidance is :no_guide)
  live undecided = turnout.runners.count(runner => runner.guidance is :suggested(_))
  live confirmed = turnout.runners.count(runner => runner.guidance is :confirmed(_))

  if @unguided > 0 {
    <span class="badge danger">"{@unguided} without a guide"</span>
  }
  if @undecided > 0 {
    <span class="badge warning">"{@undecided} yet to confirm"</span>
  }
  if @confirmed > 0 { <span class="badge success">"{@confirmed} confirmed"</span> }
  <span class="badge">"{turnout.free_guides.size.with_noun("guide", "guides")} free"</span>
}

pub view TurnoutLists(run_id: Text, turnout: Turnout) {
  <div class="columns">
    <section>
      <h2>"Runners going"</h2>
      if turnout.runners.is_empty() { <p class="empty">"No runner has ticked this run yet."</p> }
      <ul class="list going">
        for runner in turnout.runners {
          <RunnerRow run_id={run_id} runner={runner} free_guides={turnout.free_guides}/>
        }
      </ul>
    </section>
    <section>
      <h2>"Guides still free"</h2>
      if turnout.free_guides.is_empty() { <p class="empty">"There are none."</p> }
      <ul class="list free">
        for guide in turnout.free_guides {
          <li>
            <Avatar name={guide.name} aria-hidden="true"/>
            <div><strong>{guide.name}</strong><small>"Up to {guide.limits.in_words()}"</small></div>
          </li>
        }
      </ul>
    </section>
  </div>
}

view RunnerRow(run_id: Text, runner: GoingRunner, free_guides: List<FreeGuide>) {
  var is_introducing = false
  live turned_down = runner.turned_down.map(guide => copy guide.name)
  live able = free_guides
    .filter(guide => guide.limits.covers(runner.effort))
    .filter(guide => not runner.turned_down.any(it => it.id == guide.id))
    .map(guide => copy guide.name)

  <li>
    <Avatar name={runner.name} aria-hidden="true"/>
    <div>
      <strong>{runner.name}</strong>
      <small>{runner.effort.in_words()}</small>
      if runner.guidance is :no_guide and not @able.is_empty() {
        <small class="idea">"Not on their list, but free and able: {locale.list(@able)}"</small>
      }
      if runner.introduced is some(name) {
        <small class="introduced">"Being introduced to {name}"</small>
      }
      if not @turned_down.is_empty() {
        <small class="turned-down">"Has turned down {locale.list(@turned_down)}"</small>
      }
      if runner.guidance is :no_guide | :suggested(_) {
        <button aria-label="Introduce a guide to {runner.name}" on.click={@is_introducing = true}>
          "Introduce a guide"
        </button>
      }
    </div>
    match runner.guidance {
      :confirmed(name) => <span class="badge success">"Confirmed with {name}"</span>
      :suggested(name) => <span class="badge warning">"Yet to confirm {name}"</span>
      :paired_nearby(when) => <span class="badge">"Paired on {when}"</span>
      :no_guide => <span class="badge danger">"No guide"</span>
    }
    if runner.is_warned { <span class="badge danger">"Warned"</span> }
    if runner.has_asked { <span class="badge warning">"Asked for a guide"</span> }
    if @is_introducing {
      <IntroduceDialog run_id={run_id} runner={runner} on.close={@is_introducing = false}/>
    }
  </li>
}
