// A captain's list of the runs.
import icons { Icon }
import ../../src/rosters { Roster }
import ./layout { Shell }
import ./run_parts { DateTile }
import ./turnout { TurnoutBadges }

view ScheduleScreen() at "/schedule" in Shell {
  live overview = await Server.rosters.overview()

  <title>"Schedule"</title>
  <header>
    <h1>"Schedule"</h1>
    <a class="button primary" href="/new-run"><Icon name={icons.plus}/>"Add a run"</a>
  </header>
  <RunList heading="Waiting to be recorded" rosters={@overview.to_record}/>
  <RunList heading="Coming up" rosters={@overview.coming}/>
  if @overview.coming.is_empty() {
    <p class="empty">"There are no runs coming up. Add one, and guides can start ticking it."</p>
  }
  <RunList heading="Latest runs" rosters={@overview.past}/>
}

view RunList(heading: Str, rosters: List<Roster>) {
  if not rosters.is_empty() {
    <h2>{heading}</h2>
    <ul class="list schedule" aria-label={heading}>
      for roster in rosters key roster.run.id { <RunRow roster={roster}/> }
    </ul>
  }
}

view RunRow(roster: Roster) {
  live details = roster.run.details
  live ran_count = roster.sheet.pairs.count(pair => pair.did_run)

  <li>
    <DateTile day={@details.day}/>
    <div>
      <a href="/schedule/{roster.run.id}">{@details.when()}</a>
      <small>{@details.title}</small>
    </div>
    <span class="badges">
      match roster.phase {
        :coming => if roster.turnout is some(turnout) { <TurnoutBadges turnout={turnout}/> }
        :to_record => <span class="badge warning">"Not recorded yet"</span>
        :recorded => <span class="badge">"{@ran_count.with_noun("pair", "pairs")} ran"</span>
        :canceled => <span class="badge">"Canceled"</span>
      }
    </span>
  </li>
}
