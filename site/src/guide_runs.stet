// The coming runs, for a guide.
import ../../src/guide_runs { GuideRun }
import ./run_parts { NoRuns, RunCard, RunTick }

pub view GuideRuns() {
  live answer = Server.guide_runs.coming()

  runs = @answer else return

  if runs.is_empty() { <NoRuns/> }
  for run in runs {
    <RunCard details={run.details} is_canceled={run.is_canceled}>
      <RunTick label="I can guide" run_id={run.id} details={run.details} is_coming={run.is_coming}/>
    </RunCard>
  }
}
