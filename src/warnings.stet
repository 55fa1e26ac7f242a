// Once a run has started, its pairs stand so that they can be recorded. So someone who can no
// longer count on their partner is warned instead.
import ./state { Run, Side, State }
import ./terms

// `side` is the hearer's. The words give no reason.
fn words_for(side: Side, partner: Str, run: Run) -> Text {
  advice = "so don't count on them on {run.details.when()}."
  match side {
    :runner => "{partner} can't guide you at present, {advice} You can change guide."
    :guide => "{partner} can't run with you at present, {advice}"
  }
}

// ## What's claimed

// Whoever could count on their partner on an open run before a change, and can't now, has a warning.
pub spec fn are_given(before: State, after: State, now: Moment) -> Bool {
  every key: (Text, Text), side: Side {
    if after.pairings.row(key) is some(pairing)
        and terms.is_open(after, key.0, now)
        and terms.can_count_on_partner(before, side, key.1, pairing.runner_id)
        and not terms.can_count_on_partner(after, side, key.1, pairing.runner_id) {
      has_warning(after, if side is :guide { key.1 } else { pairing.runner_id }, key.0, now)
    }
  }
}

spec fn has_warning(db: State, hearer_id: Str, run_id: Str, now: Moment) -> Bool {
  run = db.runs.row(run_id) else return false
  any key: (Text, Text) {
    key.0 == hearer_id
      and db.notices.row(key) is some(notice)
      and notice.topic == :pairing(run_id)
      and now < notice.expires
      and is_warning(notice.text, run)
  }
}

spec fn is_warning(text: Str, run: Run) -> Bool {
  any side: Side, partner: Text { text == words_for(side, partner, run) }
}
