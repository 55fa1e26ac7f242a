// These tests break each rule on purpose. The mutations never do, so nothing else would notice if
// one were weakened or removed.
import server/private_rows { Private }
import server/saved_state
import ./profiles { effort_of }
import ./schedule { run_on }
import ./state { GuideList, Person, Profile, Run, Tick }

const captain = "cat"

// Rae is a runner and Gus is a guide.
fn sample_state() -> State {
  var sample = State {}
  for id in ["rae", "gus"] {
    sample.people.put(id, Person { name: "Someone", is_let_in: true })
  }

  sample.profiles.put("rae", Profile { side: :runner, effort: effort_of("6:00", 5) })
  sample.profiles.put("gus", Profile { side: :guide, effort: effort_of("5:00", 10) })
  sample.guide_lists.put("rae", Private("rae", GuideList { guide_ids: ["gus"] }))
  sample.runs.put("run", sample_run())
  for id in ["rae", "gus"] { sample.ticks.put(("run", id), Tick {}) }
  sample
}

// The rules are tested at the epoch, so this is a day away.
fn sample_run() -> Run {
  Run { details: run_on("1970-01-02", "00:00"), zone_name: "UTC", starts: Moment.epoch() + 24h }
}

// Returns the name of the rule that this edit of the sample would break, or "" if it's allowed.
fn broken_by(user_id: Str, make_edit: fn(edit State)) -> Text {
  role = if user_id == captain { Role.captain } else { Role.member }
  before = sample_state()
  var after = copy before, tx = saved_state.fake_tx(user_id, Moment.epoch(), role.rank())
  make_edit(edit after)
  saved_state.run_rules(before, after, edit tx)
  tx.broken_rule.map(rule => Text(rule.text())) else ""
}

test "only a captain can let someone in" {
  rule = "only a captain can let someone in"
  (waiting, let_in) = (Person { name: "Wes" }, Person { name: "Wes", is_let_in: true })
  expect broken_by("wes", db => db.people.put("wes", waiting)) == ""
  expect broken_by(captain, db => db.people.put("wes", let_in)) == ""
  expect broken_by(each("wes", "gus"), db => db.people.put("wes", let_in)) == rule
  expect broken_by("gus", db => db.people.put("rae", let_in)) == rule
  expect broken_by("gus", db => db.people.remove("rae")) == rule
}

test "only you can change your profile" {
  faster = Profile { side: :guide, effort: effort_of("4:00", 10) }
  expect broken_by("gus", db => db.profiles.put("gus", faster)) == ""
  expect broken_by(each("rae", captain), db => db.profiles.put("gus", faster))
    == "only you can change your profile"
}

test "only a runner can change their list" {
  (rule, empty) = ("only a runner can change their list", GuideList { guide_ids: [] })
  expect broken_by("rae", db => db.guide_lists.put("rae", Private("rae", empty))) == ""
  expect broken_by("rae", db => db.guide_lists.put("rae", Private("gus", empty))) == rule
  other = each("gus", captain)
  expect broken_by(other, db => db.guide_lists.put("rae", Private("rae", empty))) == rule
  expect broken_by(other, db => db.guide_lists.remove("rae")) == rule
}

test "only a captain can change a run" {
  canceled = Run { ..sample_run(), status: :canceled }
  expect broken_by(captain, db => db.runs.put("run", canceled)) == ""
  expect broken_by("gus", db => db.runs.put(each("run", "another"), canceled))
    == "only a captain can change a run"
}

test "only you can change your ticks" {
  expect broken_by("gus", db => db.ticks.remove(("run", "gus"))) == ""
  expect broken_by(each("rae", captain), db => db.ticks.remove(("run", "gus")))
    == "only you can change your ticks"
}
