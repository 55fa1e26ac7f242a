// What people do in a scene, and what they're shown. clubs.tests has groups to start from, and
// main.tests has `play`, which starts the server.
//
// None of these lets time pass, apart from waiting for a new account's mailed code. So a test that
// looks at mail first has to `wait(1m)`, most of all if it expects none.
//
// `Server.FILE.NAME(…)` makes the call that the page would. A client's `send` sends it and returns
// the result, or fails as it would on the page. `post_call` returns the whole reply.
import calls { Edit, Seen }
import test_tabs { BrowserTab, css }
import time
import server/scenarios {
  Checkpoint, Reply, TestClient, anonymous, as_user, becomes_true, checkpoint, last_as_reply,
  stored_rows,
}
import ../share/effort { Effort, Kilometers, Pace }
import ../share/run_details { Note, Place, RunDetails }
import ./account
import ./cards { ShownCard }
import ./guide_lists
import ./introductions
import ./notices
import ./pairings
import ./people
import ./profiles { OwnProfile }
import ./records { Sheet }
import ./requests
import ./reset
import ./roles { Role }
import ./rosters
import ./runner_runs { RunnerRun }
import ./schedule
import ./state { Phone }
import ./ticks

// ## Accounts

pub fn address_of(name: Str) -> Text { "{name.lower_ascii()}@example.com" }

pub fn joined(name: Str) -> TestClient { joined_as(name, name) }

// The other helpers know them by `name`, which is in their address.
pub fn joined_as(name: Str, shown_name: Str) -> TestClient {
  since = checkpoint()
  _ = post_join(name, shown_name, none)
  as_user(name).with_login(post_join(name, shown_name, mailed_code(name, since)))
}

pub fn post_join(name: Str, shown_name: Str, code: Text?) -> Reply {
  anonymous().post_call(Server.account.join(shown_name, address_of(name), "a-password", code))
}

// Returns the code in the newest mail to them, which starts with that or with a link that ends in
// it.
pub fn mailed_code(name: Str, since: Checkpoint) -> Text {
  to_them: Text = "MAIL {address_of(name)}"
  expect becomes_true(20s, () => not since.outgoing_calls(to_them).is_empty())
  line = copy last_as_reply(since.outgoing_calls(to_them)).body.lines()[0]
  Text(line.cut('#').1 else line)
}

// The settings in `play` add an admin, who is `signed_in("admin")`.
pub fn signed_in(name: Str) -> TestClient {
  signing_in = Server.account.sign_in(address_of(name), "a-password")
  as_user(name).with_login(anonymous().post_call(signing_in))
}

pub fn join_by_form(tab: BrowserTab, name: Str) {
  tab.click("Create an account")
  tab.type("Email", address_of(name))
  tab.type("Name", name)
  tab.type("Password", "a-password")
  since = checkpoint()
  tab.click("Join")
  tab.type("Code", mailed_code(name, since))
  tab.click("Join")
}

pub fn sign_in_by_form(tab: BrowserTab, name: Str, password: Str) {
  tab.type("Email", address_of(name))
  tab.type("Password", password)
  tab.click("Sign in")
}

// Returns someone whom the admin has invited, and their account's id.
pub fn invited(name: Str, role: Role = :member) -> (TestClient, Text) {
  (admin, since) = (signed_in("admin"), checkpoint())
  admin.send(Server.people.invite(name, address_of(name), role))
  anonymous().send(Server.reset.set_password(mailed_code(name, since), "a-password"))
  (signed_in(name), id_of(admin, name))
}

pub fn id_of(staff: TestClient, name: Str) -> Text {
  everyone = staff.send(Server.people.list())
  copy (everyone.first_where(it => it.email == address_of(name)) else panic("not listed")).id
}

pub fn disable(staff: TestClient, id: Str) { staff.send(Server.people.set_disabled(id, true)) }

// Being disabled signed them out, so they need a new client from `signed_in`.
pub fn enable(staff: TestClient, id: Str) { staff.send(Server.people.set_disabled(id, false)) }

// ## Runners and guides

// Someone who has been let in.
pub data Member { client: TestClient, id: Text }

// Unless a test says otherwise, every guide can match every runner.
pub fn new_runner(name: Str, pace: Str = "6:00", distance: Kilometers = 5) -> Member {
  new_member(name, runner_with(pace, distance))
}

pub fn new_guide(name: Str, pace: Str = "5:00", distance: Kilometers = 10) -> Member {
  new_member(name, guide_with(pace, distance))
}

fn new_member(name: Str, profile: OwnProfile) -> Member {
  (client, id) = invited(name)
  set_profile(client, profile)
  Member { client, id }
}

// `pace` is written as in "6:30".
pub fn effort_of(pace: Str, distance: Kilometers) -> Effort {
  [minutes, seconds] =
    pace.split(':').list().filter_map(part => part.to_int()) else panic("that isn't a pace")
  Effort { pace: Pace { minutes, seconds }, distance }
}

pub fn runner_with(pace: Str, distance: Kilometers) -> OwnProfile {
  OwnProfile { side: :runner, effort: effort_of(pace, distance) }
}

pub fn guide_with(pace: Str, distance: Kilometers) -> OwnProfile {
  OwnProfile { side: :guide, effort: effort_of(pace, distance) }
}

pub fn set_profile(person: TestClient, profile: OwnProfile) {
  _ = person.send(Server.profiles.save(Edit.of(person.send(Server.profiles.mine()), profile)))
}

pub fn force_profile(member: Member, profile: OwnProfile) {
  change = Edit.of(member.client.send(Server.profiles.mine()), profile)
  _ = member.client.send(Server.profiles.save(change)) catch refusal {
    if refusal.code != "ends_pairings" { fail refusal }
    member.client.send(Server.profiles.save(change, agreed_to: refusal.message))
  }
}

pub fn write_card(member: Member, phone: Phone, notes: Note) -> Reply {
  change = Edit.of(member.client.send(Server.cards.mine()), ShownCard { phone, notes })
  member.client.post_call(Server.cards.save(change))
}

pub fn list_guides(runner: Member, guides: [Member]) {
  for guide in guides {
    runner.client.send(Server.guide_lists.set_listed(guide.id, true))
  }
}

// She has been asked about ending their pairing on that run, and has agreed.
pub fn take_off_list(runner: Member, guide: Member, run_id: Str) {
  runner.client.send(Server.guide_lists.set_listed(guide.id, false, agreed_run_ids: [run_id]))
}

// ## Runs

pub fn run_on(day: Str, at: Str = "09:00") -> RunDetails {
  RunDetails {
    title: "Park loop",
    day: time.Date.parse(day) else panic("that isn't a day"),
    time: time.TimeOfDay.parse(at) else panic("that isn't a time"),
    place: "the north gate",
    note: "",
  }
}

// Returns the new run's id.
pub fn add_run(captain: TestClient, day: Str, at: Str = "09:00") -> Text {
  details = run_on(day, at)
  captain.send(Server.schedule.add("UTC", details, 1))
  coming = captain.send(Server.rosters.overview()).coming
  copy (coming.last_where(it => it.run.details == details) else panic("it isn't listed")).run.id
}

pub fn cancel_run(captain: TestClient, id: Str) {
  captain.send(Server.schedule.cancel(Seen.of(captain.send(Server.rosters.one(id)).run)))
}

pub fn move_run(captain: TestClient, id: Str, at: Str, place: Place) {
  saved = captain.send(Server.rosters.one(id)).run.details
  moved = RunDetails { ..saved, time: run_on("{saved.day}", at).time, place }
  _ = captain.send(Server.schedule.change(id, Edit.of(saved, moved)))
}

pub fn record(captain: TestClient, run_id: Str, guides_who_ran: List<Text>) {
  captain.send(Server.records.save(Seen.of(sheet_of(captain, run_id)), guides_who_ran))
}

pub fn sheet_of(captain: TestClient, run_id: Str) -> Sheet {
  captain.send(Server.rosters.one(run_id)).sheet
}

// ## Ticks and pairings

pub fn tick(run_id: Str, members: [Member]) {
  for member in members { member.client.send(Server.ticks.set(run_id, true)) }
}

pub fn untick(run_id: Str, member: Member) { member.client.send(Server.ticks.set(run_id, false)) }

// They've been asked about leaving this partner, and have agreed.
pub fn pull_out(run_id: Str, member: Member, partner: Member) {
  member.client.send(Server.ticks.set(run_id, false, agreed_partner_id: partner.id))
}

pub fn confirm_guide(runner: Member, run_id: Str, guide: Member) {
  runner.client.send(Server.pairings.confirm(run_id, guide.id))
}

pub fn release_guide(runner: Member, run_id: Str, guide: Member) {
  runner.client.send(Server.pairings.release(run_id, guide.id))
}

pub fn ask_for_guide(runner: Member, run_id: Str) {
  runner.client.send(Server.requests.ask(run_id))
}

pub fn introduce_guide(captain: TestClient, run_id: Str, guide: Member, runner: Member) {
  captain.send(Server.introductions.introduce(run_id, runner.id, guide.id))
}

// ## What people are shown

pub fn run_seen_by(runner: Member, run_id: Str) -> RunnerRun {
  runs = runner.client.send(Server.runner_runs.coming())
  runs.first_where(it => it.id == run_id) else panic("it isn't listed")
}

pub fn offered(runner: Member, run_id: Str) -> List<Text> {
  run_seen_by(runner, run_id).offers.map(offer => copy offer.name)
}

pub fn verdicts(tab: BrowserTab) -> List<Text> { tab.texts(css(".run .verdict h3")) }

pub fn listed_names(runner: Member) -> List<Text> {
  guides = runner.client.send(Server.guide_lists.directory()).guides
  guides.filter(guide => guide.is_listed).map(guide => copy guide.tie.name).sorted()
}

pub fn told(person: TestClient) -> List<Text> {
  person.send(Server.notices.mine()).map(notice => copy notice.text)
}

pub fn dismiss_notices(person: TestClient) {
  for notice in person.send(Server.notices.mine()) {
    person.send(Server.notices.dismiss(notice.id))
  }
}

// The first line of each mail.
pub fn mailed(name: Str, since: Checkpoint) -> List<Text> {
  since.outgoing_calls("MAIL {address_of(name)}").map(mail => copy mail.body.lines()[0])
}

pub fn pairing_count() -> Int { stored_rows("pairings").size }
