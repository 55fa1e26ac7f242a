// Shows a captain who would miss a run if one guide were away, and what would help.
import avatar { Avatar }
import locale
import extra/data_table { DataTable }
import ../../share/closeness { familiar_for_days }
import ../../src/cover { RunnerCover }
import ./layout { Shell }
import ./tie_parts { ClosenessBadge, history_of }

view CoverScreen() at "/cover" in Shell {
  live runners = await Server.cover.runners()
  live with_one = with_familiar_count(@runners, 1)
  live with_none = with_familiar_count(@runners, 0)

  <title>"Cover"</title>
  <hgroup>
    <h1>"Who depends on one guide?"</h1>
    <p>
      "A familiar guide is on the runner's list, can match them, and has run with them in the last {familiar_for_days} days."
    </p>
  </hgroup>
  if @runners.is_empty() {
    <p class="empty">"Runners appear here once they've been let in and have a profile."</p>
    return
  }
  <dl class="stats">
    <div>
      <dt>"One familiar guide"</dt>
      <dd class.warning={not @with_one.is_empty()}>"{@with_one.size}"</dd>
    </div>
    <div>
      <dt>"No familiar guide"</dt>
      <dd class.danger={not @with_none.is_empty()}>"{@with_none.size}"</dd>
    </div>
    <div><dt>"Two or more"</dt><dd>"{@runners.count(it => it.familiar_count > 1)}"</dd></div>
  </dl>
  <RunnerTiles heading="One absence from missing a run" runners={@with_one}/>
  <RunnerTiles heading="No familiar guide at all" runners={@with_none}/>
  <h2>"Every runner"</h2>
  <CoverTable runners={@runners}/>
}

fn with_familiar_count(runners: [RunnerCover], count: Int) -> List<RunnerCover> {
  var found = runners.filter(runner => runner.familiar_count == count)
  locale.sort_by(edit found, runner => runner.name)
  found
}

view RunnerTiles(heading: Str, runners: List<RunnerCover>) {
  if not runners.is_empty() {
    <h2>{heading}</h2>
    <ul class="tiles" aria-label={heading}>
      for runner in runners { <RunnerTile runner={runner}/> }
    </ul>
  }
}

view RunnerTile(runner: RunnerCover) {
  <li class="card stack tight">
    <div class="person">
      <Avatar name={runner.name} aria-hidden="true"/>
      <div><h3>{runner.name}</h3><small class="muted">{runner.effort.in_words()}</small></div>
    </div>
    if runner.ties.first_where(tie => tie.closeness is :familiar) is some(only) {
      <p class="verdict wary"><strong>"Depends on {only.name}"</strong>{history_of(only)}</p>
    }
    <p class="next-step">{next_step(runner)}</p>
  </li>
}

// The least that it would take for this runner to gain a familiar guide.
fn next_step(runner: RunnerCover) -> Text {
  waiting = runner.ties.filter(tie => tie.closeness is :faded | :not_met).map(tie => copy tie.name)
  if not waiting.is_empty() {
    "One run with {either_of(waiting)}, already on their list, would add a familiar guide."
  } else if not runner.unlisted_able.is_empty() {
    "You could introduce {either_of(runner.unlisted_able)}, who can match them. Only the runner can add to their list."
  } else {
    "The group needs to find a new guide who can match them."
  }
}

fn either_of(names: [Text]) -> Text {
  if names.size <= 3 { return locale.list(names, :disjunction) }
  "{names[0]}, {names[1]} or one of {names.size - 2} others"
}

expect either_of(["Al", "Bo", "Cy", "Di"]) == "Al, Bo or one of 2 others"

view CoverTable(runners: List<RunnerCover>) {
  live columns = [
    data_table.column("name", "Runner"),
    data_table.column("familiar_count", "Familiar guides"),
    data_table.column("listed", "On their list", cell_class: "wrap", has_data: false),
  ]
  live table =
    data_table.table(runners, runner => runner.id, @columns, default_sort: "familiar_count,name")

  <DataTable table={@table} label="Every runner">
    view cell(runner, field) {
      match field {
        "name" => <div class="two-lines">
          <strong>{runner.name}</strong><small>{runner.effort.in_words()}</small>
        </div>
        "listed" => <ListedGuides runner={runner}/>
        else => "{@table.cell_text(runner, field)}"
      }
    }
  </DataTable>
}

view ListedGuides(runner: RunnerCover) {
  if runner.ties.is_empty() {
    "Nobody yet"
  } else {
    <ul class="ties">
      for tie in runner.ties.sorted_by(it => Int(it.closeness)) {
        <li>
          <span>{tie.name}</span>
          <ClosenessBadge closeness={tie.closeness}/>
          <small class="muted">{history_of(tie)}</small>
        </li>
      }
    </ul>
  }
}
