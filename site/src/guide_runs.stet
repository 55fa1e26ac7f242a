// The coming runs, for a guide. They tick those that they can make, and see who has confirmed them.
import ../../src/guide_runs { GuidedRunner, GuideRun }
import ./card_parts { PartnerCard }
import ./run_parts { NoRuns, PullOutButton, RunCard, RunTick }

pub view GuideRuns() {
  live answer = Server.guide_runs.coming()

  runs = @answer else return

  if runs.is_empty() { <NoRuns/> }
  for run in runs {
    <RunCard details={run.details} is_canceled={run.is_canceled}>
      if run.runner is some(runner) {
        <Guiding run={run} runner={runner}/>
      } else {
        <NotGuiding run={run}/>
      }
    </RunCard>
  }
}

view Guiding(run: GuideRun, runner: GuidedRunner) {
  <div class="verdict" class.good={runner.is_in_group} class.bad={not runner.is_in_group}>
    if runner.is_in_group {
      <h3>"You're guiding {runner.name}"</h3>
    } else {
      <h3>"{runner.name} can't run with you at present"</h3>
    }
    <p>
      "{runner.effort.in_words()}. "
      match runner.outing_count {
        0 => "You haven't run together yet."
        1 => "You've run together once."
        else => "You've run together {runner.outing_count} times."
      }
    </p>
    <PartnerCard name={runner.name} card={runner.card}/>
  </div>
  <div class="row">
    <PullOutButton
      run_id={run.id}
      details={run.details}
      partner_id={runner.id}
      partner={runner.name}
    />
  </div>
}

view NotGuiding(run: GuideRun) {
  <RunTick label="I can guide" run_id={run.id} details={run.details} is_coming={run.is_coming}/>
  if run.unguided_count > 0 {
    <p class="verdict wary">
      "{run.unguided_count.with_noun("runner within your limits has", "runners within your limits have")} no guide yet."
    </p>
  }
  if run.is_coming {
    <p class="muted">"We'll email you if a runner confirms you."</p>
  }
}
