// The parts of a run that every kind of person is shown.
import icons { Icon }
import time
import widgets/dialog
import ../../share/run_details { RunDetails }
import ../../src/ticks
import ./layout { announce }

// Each run has a heading, so a screen reader can jump from one to the next. If the control that has
// the focus goes, the card takes it.
pub view RunCard(details: RunDetails, is_canceled: Bool, children: view()) {
  <article class="card run" class.canceled={is_canceled} aria-label={details.when()} tabindex="-1">
    <div class="stack tight">
      <div class="person">
        <DateTile day={details.day}/>
        <hgroup><h2>{details.when()}</h2><p>{details.title}</p></hgroup>
      </div>
      if not is_canceled { <MeetingPoint details={details}/> }
    </div>
    <div class="stack tight">
      if is_canceled {
        <p class="verdict bad">"This run has been canceled."</p>
      } else {
        children()
      }
    </div>
  </article>
}

pub view RunTick(label: Str, run_id: Text, details: RunDetails, is_coming: Bool) {
  live is_ticked = Server.ticks.set.pending_for(run_id)?.is_coming else is_coming

  <label class="tick">
    <input
      type="checkbox"
      aria-label="{label} on {details.when()}"
      checked={@is_ticked}
      on.change={Server.ticks.set(run_id, checked)}
    />
    {label}
  </label>
}

// This takes the tick's place once there's a pairing, since someone else is then counting on it.
pub view PullOutButton(run_id: Text, details: RunDetails, partner_id: Text, partner: Str) {
  fn pull_out() {
    is_sure = await dialog.confirm(
      "Pull out of the run on {details.when()}?",
      detail: "We'll tell {partner}, and your pairing will end.",
      accept: "Pull out",
      decline: "Stay in",
      is_destructive: true,
    )
    if not is_sure { return }
    await Server.ticks.set(run_id, false, agreed_partner_id: partner_id)
    announce("You've pulled out.")
  }

  <button aria-label="I can't make it on {details.when()}" on.click={await pull_out()}>
    "I can't make it"
  </button>
}

pub view NoRuns() {
  <p class="empty">"There are no runs coming up. A captain adds them."</p>
}

// This repeats the heading beside it, so a screen reader skips it.
pub view DateTile(day: time.Date) {
  <div class="date-tile" aria-hidden="true">
    <span>{time.month_names[day.month - 1].first_bytes(3)}</span>
    <strong>"{day.day}"</strong>
  </div>
}

pub view MeetingPoint(details: RunDetails) {
  <p class="with-icon"><Icon name={icons.map_pin}/><span>"Meet at {details.place}"</span></p>
  if not details.note.is_blank() {
    <p class="with-icon muted">
      <Icon name={icons.info}/><span class="typed">{details.note}</span>
    </p>
  }
}
