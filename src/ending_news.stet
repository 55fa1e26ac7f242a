// What the two people in a pair are told when it ends.
import ./notices
import ./state { Notice, Run, State }

// Why someone has left a pair, as their partner is told. Taking a guide off a list is
// `changed_guide`, as releasing him is, so that he can't tell the two apart. `stepped_back` is
// switching sides or being disabled.
pub type Reason = pulled_out | changed_guide | changed_effort | stepped_back

pub fn words_for_partner(name: Str, is_guide: Bool, run: Run, reason: Reason) -> Text {
  (when, why) = (run.details.when(), "{name} {reason_in_words(reason, is_guide)}.")
  if is_guide {
    "{name} can no longer guide you on {when}. {why} Please choose another guide."
  } else {
    "{name} no longer needs you as their guide on {when}. {why}"
  }
}

table reason_in_words(reason: Reason, is_guide: Bool) -> Str {
  :pulled_out     | _     => "has pulled out of this run"
  :changed_guide  | _     => "has chosen to change guide"
  :changed_effort | true  => "has changed their limits"
  :changed_effort | false => "has changed their pace or distance"
  :stepped_back   | true  => "isn't guiding at present"
  :stepped_back   | false => "isn't running at present"
}

// Being disabled is the only time that a pairing is ended on someone's behalf.
pub fn words_for_disabled(run: Run) -> Text {
  "Your pairing on {run.details.when()} ended when your account was disabled."
}

// A notice only saves its words. This is what they say, for the claims and the rules to ask about.
pub type News = partner_left(partner_id: Text, reason: Reason) | own_account_disabled

// Whether the notice is being shown, and gives that news of a pairing on that run.
pub fn gives(db: State, notice: Notice, news: News, run_id: Str, run: Run, now: Moment) -> Bool {
  notice.topic == :pairing(run_id) and notices.is_shown(notice, now) and match news {
    :own_account_disabled => notice.text == words_for_disabled(run)
    :partner_left(partner_id, reason) => {
      name = db.name_of(partner_id)
      notice.text == words_for_partner(name, true, run, reason)
        or notice.text == words_for_partner(name, false, run, reason)
    }
  }
}
