// These tests break each rule on purpose. The mutations never do, so nothing else would notice if
// one were weakened or removed.
import server/private_rows { Private }
import server/saved_state
import ./helpers { effort_of, run_on }
import ./state {
  Card, GuideList, Introduction, Mark, Notice, Outing, Pairing, Person, Profile, Run, RunStatus,
  Side,
}

const captain = "cat"

// Rae and Ron are runners, with the same list. Gus and Fay can match them, Sol is too slow, and Una
// isn't listed. All have ticked the run but Abe, and Rae has confirmed Gus.
fn sample_state() -> State {
  var sample = State {}
  sample.runs.put("run", sample_run())
  for id in ["rae", "ron"] {
    add_person(edit sample, id, :runner, "6:00")
    sample.guide_lists.put(id, Private(id, GuideList { guide_ids: ["gus", "fay", "sol", "abe"] }))
  }

  for id in ["gus", "fay", "una", "abe"] { add_person(edit sample, id, :guide, "5:00") }
  add_person(edit sample, "sol", :guide, "7:00")
  sample.ticks.remove(("run", "abe"))
  pair(edit sample, "rae", "gus")
  sample
}

fn add_person(edit db: State, id: Str, side: Side, pace: Str) {
  db.people.put(id, Person { name: id[..1].upper_ascii() + id[1..], is_let_in: true })
  db.profiles.put(id, Profile { side, effort: effort_of(pace, 10) })
  db.ticks.put(("run", id), Mark {})
}

fn pair(edit db: State, runner_id: Str, guide_id: Str) {
  db.pairings.put(("run", guide_id), Pairing { runner_id })
}

// The rules are tested at the epoch, so this is a day away.
fn sample_run() -> Run {
  Run { details: run_on("1970-01-02", "00:00"), zone_name: "UTC", starts: Moment.epoch() + 24h }
}

const started = Moment.epoch() + 24h + 5m

fn sample_with(run: Run) -> State {
  var sample = sample_state()
  sample.runs.put("run", run)
  sample
}

// Returns the name of the rule that this edit of the sample would break, or "" if it's allowed.
fn broken_by(user_id: Str, make_edit: fn(edit State)) -> Text {
  broken_from(sample_state(), Moment.epoch(), user_id, make_edit)
}

fn broken_from(before: State, now: Moment, user_id: Str, make_edit: fn(edit State)) -> Text {
  role = if user_id == captain { Role.captain } else { Role.member }
  var after = copy before, tx = saved_state.fake_tx(user_id, now, role.rank())
  make_edit(edit after)
  saved_state.run_rules(before, after, edit tx)
  tx.broken_rule.map(rule => Text(rule.text())) else ""
}

test "only a captain can let someone in" {
  rule = "only a captain can let someone in"
  (waiting, let_in) = (Person { name: "Wes" }, Person { name: "Wes", is_let_in: true })
  expect broken_by("wes", db => db.people.put("wes", waiting)) == ""
  expect broken_by(captain, db => db.people.put("wes", let_in)) == ""
  expect broken_by(each("wes", "gus"), db => db.people.put("wes", let_in)) == rule
  expect broken_by("gus", db => db.people.put("rae", let_in)) == rule
  expect broken_by("gus", db => db.people.remove("rae")) == rule
}

test "nobody in the group takes another's name" {
  rule = "nobody in the group takes another's name"
  (waiting, let_in) = (Person { name: "g us" }, Person { name: "g us", is_let_in: true })
  expect broken_by("wes", db => db.people.put("wes", waiting)) == ""
  expect broken_by("gus", db => db.people.put("gus", let_in)) == ""
  expect broken_by("fay", db => db.people.put("fay", let_in)) == rule
  expect broken_by(captain, db => db.people.put("wes", let_in)) == rule

  var twins = sample_state()
  twins.people.put("wes", let_in)
  gone = Person { ..let_in, is_disabled: true }
  expect broken_from(twins, Moment.epoch(), captain, db => db.people.put("wes", gone)) == ""
}

test "only you can change your profile" {
  faster = Profile { side: :guide, effort: effort_of("4:00", 10) }
  expect broken_by("gus", db => db.profiles.put("gus", faster)) == ""
  expect broken_by(each("rae", captain), db => db.profiles.put("gus", faster))
    == "only you can change your profile"
}

test "only you can change your card" {
  (rule, card) = ("only you can change your card", Card { phone: "1", notes: "" })
  expect broken_by("rae", db => db.cards.put("rae", Private("rae", card))) == ""
  expect broken_by("rae", db => db.cards.put("rae", Private("gus", card))) == rule
  expect broken_by(each("gus", captain), db => db.cards.put("rae", Private("rae", card))) == rule
}

test "only a runner can change their list" {
  (rule, empty) = ("only a runner can change their list", GuideList { guide_ids: [] })
  expect broken_by("ron", db => db.guide_lists.put("ron", Private("ron", empty))) == ""
  expect broken_by("rae", db => db.guide_lists.put("rae", Private("gus", empty))) == rule
  other = each("gus", captain)
  expect broken_by(other, db => db.guide_lists.put("rae", Private("rae", empty))) == rule
  expect broken_by(other, db => db.guide_lists.remove("rae")) == rule
}

test "only a captain can change a run" {
  canceled = Run { ..sample_run(), status: :canceled }
  expect broken_by(captain, db => db.runs.put("run", canceled)) == ""
  expect broken_by("gus", db => db.runs.put(each("run", "another"), canceled))
    == "only a captain can change a run"
}

test "a run that's over stays over" {
  (rule, planned) = ("a run that's over stays over", sample_run())
  (recorded, canceled) =
    (Run { ..planned, status: :recorded }, Run { ..planned, status: :canceled })
  later = Run { ..planned, starts: planned.starts + 3h }
  for (was, now, run, broken) in [
    (planned, Moment.epoch(), later, ""),
    (planned, started, recorded, ""),
    (planned, started, canceled, ""),
    (planned, Moment.epoch(), recorded, rule),
    (planned, started, later, rule),
    (canceled, Moment.epoch(), planned, rule),
    (canceled, started, recorded, rule),
    (recorded, Moment.epoch(), planned, rule),
    (recorded, started, canceled, rule),
  ] {
    expect broken_from(sample_with(was), now, captain, db => db.runs.put("run", run)) == broken
  }

  expect broken_by(captain, db => db.runs.remove("run")) == rule
}

test "a run stays on its day" {
  moved = Run { ..sample_run(), details: run_on("1970-01-03", "00:00") }
  expect broken_by(captain, db => db.runs.put("run", moved)) == "a run stays on its day"
}

test "only you can change your ticks" {
  expect broken_by("fay", db => db.ticks.remove(("run", "fay"))) == ""
  expect broken_by(each("rae", captain), db => db.ticks.remove(("run", "fay")))
    == "only you can change your ticks"
  expect broken_by("rae", db => db.unticks.put(("run", "abe"), Mark {}))
    == "only you can change your ticks"
}

test "only you can ask for your guide" {
  expect broken_by("ron", db => db.requests.put(("run", "ron"), Mark {})) == ""
  expect broken_by(each("rae", captain), db => db.requests.put(("run", "ron"), Mark {}))
    == "only you can ask for your guide"
}

fn introduce(edit db: State, guide_id: Str, runner_id: Str) {
  db.introductions.put(("run", runner_id), Introduction { guide_id, captain_id: captain })
}

test "only a captain can introduce a guide" {
  expect broken_by(captain, db => introduce(edit db, "una", "ron")) == ""
  expect broken_by(each("ron", "una"), db => introduce(edit db, "una", "ron"))
    == "only a captain can introduce a guide"
}

// `add_to_change` would end such an introduction before the rules saw it, so this asks the rule
// itself.
test "no unable or unwanted guide is introduced" {
  var choosy = sample_state()
  choosy.guide_lists.put("ron", Private("ron", GuideList { guide_ids: [], turned_down: ["una"] }))
  guide_id = each("fay", "una", "sol", "rae", "nobody")
  var after = copy choosy
  introduce(edit after, guide_id, "ron")
  change = Change { before: choosy, after, user_id: captain, role: 1, now: Moment.epoch() }
  expect change.introduces_welcome_guides() == (guide_id == "fay")
}

test "only the runner can confirm a pairing" {
  expect broken_by("ron", db => pair(edit db, "ron", "fay")) == ""
  expect broken_by(each("fay", "rae", captain, ""), db => pair(edit db, "ron", "fay"))
    == "only the runner can confirm a pairing"
}

test "nobody takes a guide who is confirmed" {
  expect broken_by("ron", db => pair(edit db, "ron", "gus"))
    == "nobody takes a guide who is confirmed"
}

test "nobody is in two pairs on a run" {
  rule = "nobody is in two pairs on a run"
  expect broken_by("rae", db => pair(edit db, "rae", "fay")) == rule

  // If the server's clock is set back, either of a pair on an open run may have switched sides.
  var switched = sample_state()
  add_person(edit switched, "gus", :runner, "6:00")
  add_person(edit switched, "rae", :guide, "5:00")
  for id in ["gus", "ron"] {
    switched.guide_lists.put(id, Private(id, GuideList { guide_ids: ["fay", "rae"] }))
  }

  expect broken_from(switched, started, "ron", db => pair(edit db, "ron", "fay")) == ""
  expect broken_from(switched, started, "gus", db => pair(edit db, "gus", "fay")) == rule
  expect broken_from(switched, started, "ron", db => pair(edit db, "ron", "rae")) == rule
}

test "only a suitable guide is confirmed" {
  guide_id = each("sol", "una", "abe", "rae", "nobody")
  expect broken_by("ron", db => pair(edit db, "ron", guide_id))
    == "only a suitable guide is confirmed"
}

test "only one of a pair can end it" {
  expect broken_by("rae", db => end_with_notice(edit db, "gus", raes_news)) == ""
  expect broken_by("gus", db => end_with_notice(edit db, "rae", guss_news)) == ""
  expect broken_by(each("ron", captain), db => end_with_notice(edit db, "rae", guss_news))
    == "only one of a pair can end it"
}

const raes_news = pairing_notice(
  "Rae no longer needs you as their guide on Friday 2 January, 12:00 am. Rae has chosen to change guide."
)

const guss_news = pairing_notice(
  "Gus can no longer guide you on Friday 2 January, 12:00 am. Gus has pulled out of this run. Please choose another guide."
)

fn pairing_notice(text: Str) -> Notice { Notice { topic: :pairing("run"), text, expires: started } }

fn end_with_notice(edit db: State, hearer_id: Str, notice: Notice) {
  db.pairings.remove(("run", "gus"))
  db.notices.put((hearer_id, "id"), notice)
}

test "the partner is told when a pairing ends" {
  rule = "the partner is told when a pairing ends"
  expect broken_by(each("rae", "gus"), db => db.pairings.remove(("run", "gus"))) == rule
  for (hearer_id, notice) in [
    ("gus", guss_news),
    ("gus", raes_news),
    ("ron", guss_news),
    ("rae", Notice { ..guss_news, topic: :pairing("another") }),
    ("rae", Notice { ..guss_news, expires: Moment.epoch() }),
    ("rae", Notice { ..guss_news, is_dismissed: true }),
    ("rae", pairing_notice("Gus is looking forward to it.")),
    ("rae", pairing_notice(guss_news.text.replace(" Gus has pulled out of this run.", ""))),
  ] {
    expect broken_by("gus", db => end_with_notice(edit db, hearer_id, notice)) == rule
  }
}

test "nobody's pairing ends without their knowing" {
  gone = Person { name: "Gus", is_let_in: true, is_disabled: true }
  (text, broken) = each(
    ("Your pairing on Friday 2 January, 12:00 am ended when your account was disabled.", ""),
    (
      "Rae has confirmed you as their guide on Friday 2 January, 12:00 am.",
      "nobody's pairing ends without their knowing",
    ),
  )
  expect broken_by(captain, db => {
    db.people.put("gus", gone)
    end_with_notice(edit db, "rae", guss_news)
    db.notices.put(("gus", "id"), pairing_notice(text))
  }) == broken
}

test "a closed run's pairs don't change" {
  (status, now) = each(
    (RunStatus.recorded, started),
    (RunStatus.canceled, started),
    (RunStatus.planned, started + 55m),
  )
  closed = sample_with(Run { ..sample_run(), status })
  expect broken_from(closed, now, "rae", db => db.pairings.remove(("run", "gus")))
    == "a closed run's pairs don't change"
}

test "only a captain can record an outing, and only of a confirmed pair on a recorded run" {
  (rule, outing) = ("only a confirmed pair is recorded", Outing { runner_id: "rae" })
  over = sample_with(Run { ..sample_run(), status: :recorded })
  expect broken_from(over, started, captain, db => db.outings.put(("run", "gus"), outing)) == ""
  expect broken_from(
    over,
    started,
    each("rae", "gus"),
    db => db.outings.put(("run", "gus"), outing),
  ) == "only a captain can record an outing"
  expect broken_from(over, started, captain, db => db.outings.put(("run", "fay"), outing)) == rule
  rons = Outing { runner_id: "ron" }
  expect broken_from(over, started, captain, db => db.outings.put(("run", "gus"), rons)) == rule
  expect broken_by(captain, db => db.outings.put(("run", "gus"), outing)) == rule
}

test "a pairing that no longer holds is ended" {
  rule = "a pairing that no longer holds is ended"
  slower = Profile { side: :guide, effort: effort_of("6:01", 10) }
  without_gus = Private("rae", GuideList { guide_ids: ["fay"] })
  gone = Person { name: "Gus", is_let_in: true, is_disabled: true }
  expect broken_by("gus", db => db.profiles.put("gus", slower)) == rule
  expect broken_by("gus", db => db.ticks.remove(("run", "gus"))) == rule
  expect broken_by("rae", db => db.ticks.remove(("run", "rae"))) == rule
  expect broken_by("rae", db => db.guide_lists.put("rae", without_gus)) == rule
  expect broken_by(captain, db => db.people.put("gus", gone)) == rule

  // Nor can a change to a run carry such a pairing along.
  var stale = sample_state()
  stale.profiles.put("gus", slower)
  later = Run { ..sample_run(), starts: started }
  expect broken_from(stale, Moment.epoch(), captain, db => db.runs.put("run", later)) == rule
}
