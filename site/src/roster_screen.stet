// One run, as a captain sees it.
import calls
import widgets/dialog
import ../../src/rosters { Roster }
import ./layout { Shell, announce }
import ./record_form { RecordForm }
import ./run_parts { MeetingPoint }
import ./turnout { TurnoutLists }
import ../../src/schedule

view RosterScreen(id: Text) at "/schedule/{id}" in Shell {
  live roster = await Server.rosters.one(id)
  live details = @roster.run.details

  <title>{@details.when()}</title>
  <header>
    <hgroup><h1>{@details.when()}</h1><p>{@details.title}</p></hgroup>
    <RunButtons roster={@roster}/>
  </header>
  <div class="stack tight"><MeetingPoint details={@details}/></div>
  if @roster.phase is :canceled { <p class="alert">"This run has been canceled."</p> }
  if @roster.phase is :to_record | :recorded {
    <RecordForm sheet={@roster.sheet}/>
  }
  if @roster.turnout is some(turnout) { <TurnoutLists run_id={id} turnout={turnout}/> }
}

view RunButtons(roster: Roster) {
  live decision = calls.deciding_on(roster.run)

  fn cancel() {
    is_sure = await dialog.confirm(
      "Cancel the run on {roster.run.details.when()}?",
      detail: "Everyone who is coming will be told. This can't be undone.",
      accept: "Cancel the run",
      decline: "Keep it",
      is_destructive: true,
    )
    if not is_sure { return }
    await Server.schedule.cancel(@decision.seen)
    announce("The run has been canceled.")
  }

  <div class="row" tabindex="-1">
    if roster.phase is :coming {
      <a class="button" href="/schedule/{roster.run.id}/edit">"Edit"</a>
    }
    if roster.phase is :coming | :to_record {
      <button on.click={await cancel()}>"Cancel this run"</button>
    }
  </div>
}
