// A runner chooses the guides that they're happy to run with.
import avatar { Avatar }
import locale
import widgets/dialog
import ../../src/guide_lists { AbsentGuide, ListedGuide }
import ./layout { Shell, announce }
import ./tie_parts { ClosenessBadge, OwnCover, history_of }

view GuidesScreen() at "/guides" in Shell {
  live directory = await Server.guide_lists.directory()

  <title>"Your guides"</title>
  <hgroup>
    <h1>"Your guides"</h1>
    <p>
      "Tick everyone you're happy to run with. Nobody else is ever suggested. If you take someone off, captains can't introduce them to you either. Guides can't see your list, though captains can."
    </p>
  </hgroup>
  <OwnCover ties={@directory.guides.filter(guide => guide.is_listed).map(guide => copy guide.tie)}/>
  if @directory.guides.is_empty() and @directory.absent.is_empty() {
    <p class="empty">"No guides have joined yet."</p>
  }
  <GuideGroup
    heading="Can match your {@directory.effort.in_words()}"
    guides={@directory.guides.filter(guide => guide.tie.closeness is not :unable)}
  />
  <GuideGroup
    heading="Can't match you at present, so won't be suggested"
    guides={@directory.guides.filter(guide => guide.tie.closeness is :unable)}
  />
  if not @directory.absent.is_empty() {
    <h2>"Not guiding at present"</h2>
    <ul class="tiles" aria-label="Not guiding at present">
      for guide in @directory.absent { <AbsentTile guide={guide}/> }
    </ul>
  }
}

view GuideGroup(heading: Str, guides: List<ListedGuide>) {
  if not guides.is_empty() {
    <h2>{heading}</h2>
    <ul class="tiles" aria-label={heading}>
      for guide in by_name(guides) key guide.tie.guide_id { <GuideTile guide={guide}/> }
    </ul>
  }
}

fn by_name(take guides: List<ListedGuide>) -> List<ListedGuide> {
  var sorted = guides
  locale.sort_by(edit sorted, guide => guide.tie.name)
  sorted
}

// A tile stays where it is when it's ticked, so a screen reader keeps its place.
view GuideTile(guide: ListedGuide) {
  live is_listed =
    Server.guide_lists.set_listed.pending_for(guide.tie.guide_id)?.is_listed else guide.is_listed

  action set_listed(is_wanted: Bool) {
    overlap if running

    run_ids = guide.booked.map(run => copy run.id)
    if not run_ids.is_empty() and not is_wanted and not await is_sure_of_ending(guide.tie.name) {
      return
    }

    await Server.guide_lists.set_listed(guide.tie.guide_id, is_wanted, agreed_run_ids: run_ids)
  }

  <li class="card stack tight" class.chosen={@is_listed}>
    <div class="person">
      <Avatar name={guide.tie.name} aria-hidden="true"/>
      <h3>{guide.tie.name}</h3>
      if @is_listed { <ClosenessBadge closeness={guide.tie.closeness}/> }
    </div>
    <p class="muted">"Up to {guide.limits.in_words()}"</p>
    <p class="muted history">{history_of(guide.tie)}</p>
    if guide.booked.first() is some(next) {
      <p class="booked">
        "Confirmed for {next.when}"
        if guide.booked.size > 1 {
          ", and {(guide.booked.size - 1).with_noun("later run", "later runs")}"
        }
      </p>
    }
    <label class="tick">
      <input
        type="checkbox"
        aria-label="On my list: {guide.tie.name}"
        checked={@is_listed}
        on.change={set_listed(checked)}
      />
      "On my list"
    </label>
  </li>
}

// This has a button in place of a tick, since it can't be undone.
view AbsentTile(guide: AbsentGuide) {
  fn take_off() {
    is_sure = await dialog.confirm(
      "Take {guide.name} off your list?",
      detail: "You can't put them back until they're guiding again.",
      accept: "Take off my list",
      decline: "Keep {guide.name}",
      is_destructive: true,
    )
    if not is_sure { return }
    await Server.guide_lists.set_listed(guide.id, false)
    announce("{guide.name} is off your list.")
  }

  <li class="card stack tight chosen">
    <div class="person"><Avatar name={guide.name} aria-hidden="true"/><h3>{guide.name}</h3></div>
    <div class="row">
      <button on.click={await take_off()}>"Take {guide.name} off my list"</button>
    </div>
  </li>
}

fn is_sure_of_ending(name: Str) -> Bool {
  await dialog.confirm(
    "Take {name} off your list?",
    detail: "You've confirmed {name} for a coming run, so that pairing will end. They'll be told that you've chosen to change guide, but not that they're off your list.",
    accept: "Take off my list",
    decline: "Keep {name}",
    is_destructive: true,
  )
}
