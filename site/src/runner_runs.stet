// The coming runs, for a runner.
import ../../src/runner_runs { RunnerRun }
import ./run_parts { NoRuns, RunCard, RunTick }

pub view RunnerRuns() {
  live answer = Server.runner_runs.coming()

  runs = @answer else return

  if runs.is_empty() { <NoRuns/> }
  for run in runs {
    <RunCard details={run.details} is_canceled={run.is_canceled}>
      <RunTick label="I'm going" run_id={run.id} details={run.details} is_coming={run.is_coming}/>
    </RunCard>
  }
}
