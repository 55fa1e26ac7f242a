// The coming runs, for a runner. Each has a suggested guide, or the one that they've confirmed.
import locale
import widgets/dialog
import ../../share/run_details { day_in_words }
import ../../src/guide_lists
import ../../src/introductions { IntroducedGuide }
import ../../src/pairings
import ../../src/requests
import ../../src/runner_runs { ConfirmedGuide, RunnerRun }
import ../../src/suggestions { Offer }
import ./card_parts { PartnerCard }
import ./layout { announce }
import ./run_parts { NoRuns, PullOutButton, RunCard, RunTick }
import ./wording { ago }

pub view RunnerRuns() {
  live answer = Server.runner_runs.coming()
  live directory = Server.guide_lists.directory()

  if @directory is some(known)
      and known.absent.is_empty()
      and not known.guides.any(guide => guide.is_listed) {
    <div class="verdict">
      <strong>"Start by choosing your guides"</strong>
      <p>"We only suggest guides who are on your list, and it's empty."</p>
      <a class="button primary" href="/guides">"Choose guides"</a>
    </div>
  }

  runs = @answer else return

  if runs.is_empty() { <NoRuns/> }
  for run in runs {
    <RunCard details={run.details} is_canceled={run.is_canceled}>
      if run.guide is some(guide) {
        <Confirmed run={run} guide={guide}/>
      } else {
        <Unconfirmed run={run}/>
      }
    </RunCard>
  }
}

view Unconfirmed(run: RunnerRun) {
  // If the suggestion changes, its button is replaced, so a press can't land on a different guide.
  if run.offers.first() is some(suggestion) {
    <div class="verdict" key={suggestion.id}>
      <h3>"Suggested guide: {suggestion.name}"</h3>
      <p>{about(suggestion, run)}</p>
      <ConfirmButton run={run} offer={suggestion} class="primary"/>
    </div>
    if run.offers.size > 1 { <OtherOffers run={run}/> }
  } else if run.paired_nearby is some(when) {
    <div class="verdict">
      <h3>"You're paired on {when}"</h3>
      <p>"That's less than an hour from this run, so you can't have a guide on both."</p>
    </div>
  } else {
    <div class="verdict wary">
      <h3>"No guide yet"</h3>
      <p>
        "None of " <a href="/guides">"your guides"</a> " who can match you is free for this run. "
        if run.is_coming {
          "Guides and captains can see that a runner needs one."
        } else {
          "Say you're going, and guides will see that a runner needs one."
        }
      </p>
    </div>
  }
  if run.introduced is some(guide) { <Introduced key={guide.id} run={run} guide={guide}/> }
  <Request run={run}/>
  <RunTick label="I'm going" run_id={run.id} details={run.details} is_coming={run.is_coming}/>
}

view Introduced(run: RunnerRun, guide: IntroducedGuide) {
  live when = run.details.when()

  fn accept() {
    await Server.introductions.accept(run.id, guide.id)
    announce("{guide.name} is on your list, and confirmed for {@when}.")
  }

  fn decline() {
    await Server.introductions.decline(run.id, guide.id)
    announce("{guide.name} won't be introduced to you again.")
  }

  <div class="verdict introduced">
    <h3>"Introduced by {guide.captain}"</h3>
    <p><strong>{guide.name}</strong> " can guide up to {guide.limits.in_words()}."</p>
    <p>
      "If you say no, {guide.name} won't be introduced to you again. Only captains can see that."
    </p>
    <div class="row">
      <button
        class="primary"
        aria-label="Add {guide.name} and confirm for {@when}"
        on.click={await accept()}
      >
        "Add {guide.name} and confirm"
      </button>
      <button aria-label="No thanks to {guide.name} on {@when}" on.click={await decline()}>
        "No thanks"
      </button>
    </div>
  </div>
}

view Request(run: RunnerRun) {
  fn ask() {
    await Server.requests.ask(run.id)
    announce("You've asked for a guide on {run.details.when()}.")
  }

  match run.asking {
    :possible => {
      <div class="row">
        <button
          class="primary"
          aria-label="Ask for a guide on {run.details.when()}"
          on.click={await ask()}
        >
          "Ask for a guide"
        </button>
      </div>
      <p class="muted">"Captains will be told your name, but other guides won't."</p>
    }
    :standing => {
      <p><strong>"You've asked for a guide."</strong></p>
      if run.offers.is_empty() {
        <p class="muted">"We'll email you if one of your guides becomes free."</p>
      }
    }
    :too_early => <p class="muted">"You can ask for a guide in the week before the run."</p>
    :not_needed | :too_late => {}
  }
}

view OtherOffers(run: RunnerRun) {
  live others = run.offers[1..].list()

  <details>
    <summary>"{@others.size.with_noun("other guide is", "other guides are")} free"</summary>
    <ul class="list">
      for offer in @others {
        <li>
          <div><strong>{offer.name}</strong><small>{about(offer, run)}</small></div>
          <ConfirmButton run={run} offer={offer}/>
        </li>
      }
    </ul>
  </details>
}

view ConfirmButton(run: RunnerRun, offer: Offer, ...button) {
  <button
    aria-label="Confirm {offer.name} for {run.details.when()}"
    on.click={
      await Server.pairings.confirm(run.id, offer.id)
      announce("{offer.name} is confirmed for {run.details.when()}.")
    }
    ...
  >
    "Confirm {offer.name}"
  </button>
}

// The suggestion stands either way, and the runner decides.
fn about(offer: Offer, run: RunnerRun) -> Text {
  if not run.needed_elsewhere.has(offer.id) { return last_outing_of(offer) }
  "{last_outing_of(offer)} Another runner has nobody but {offer.name} for this run, so it would help if you chose someone else."
}

fn last_outing_of(offer: Offer) -> Text {
  match offer.last_outing {
    :none_yet => "You haven't run together yet."
    :ran(days) => "You last ran together {ago(days)}."
    :booked(day) => "You have an earlier pairing, on {day_in_words(day)}."
  }
}

view Confirmed(run: RunnerRun, guide: ConfirmedGuide) {
  live when = run.details.when()
  live stand_ins = run.offers.map(offer => copy offer.name)

  fn release() {
    is_sure = await dialog.confirm(
      "Release {guide.name} on {@when}?",
      detail: "We'll tell {guide.name}, and you can then choose another guide.",
      accept: "Release",
      decline: "Keep {guide.name}",
    )
    if not is_sure { return }
    await Server.pairings.release(run.id, guide.id)
    announce("{guide.name} has been released.")
  }

  <div class="verdict" class.good={guide.is_able} class.bad={not guide.is_able}>
    if guide.is_able {
      <h3>"{guide.name} is guiding you"</h3>
    } else {
      <h3>"{guide.name} can't guide you at present"</h3>
    }
    <PartnerCard name={guide.name} card={guide.card}/>
    <p>
      if @stand_ins.is_empty() {
        "None of your other guides is free to stand in."
      } else if guide.is_able {
        "If they can't make it, {locale.list(@stand_ins, :disjunction)} could stand in."
      } else {
        "{locale.list(@stand_ins, :disjunction)} could stand in."
      }
    </p>
  </div>
  <div class="row">
    <button aria-label="Change guide on {@when}" on.click={await release()}>"Change guide"</button>
    <PullOutButton
      run_id={run.id}
      details={run.details}
      partner_id={guide.id}
      partner={guide.name}
    />
  </div>
}
