// The first screen, which is the coming runs once someone is in the group and has a profile.
import ../../src/account { Me }
import ./guide_runs { GuideRuns }
import ./layout { Shell }
import ./notice_list { NoticeList }
import ./profile_screen { ProfileForm }
import ./runner_runs { RunnerRuns }

view Home() at "/" in Shell {
  live me = await Server.account.me()
  live side = if @me.is_let_in { @me.side } else { none }

  if @side is none {
    <title>"Welcome"</title>
    <h1>"Welcome, {@me.name}"</h1>
  } else {
    <title>"Your runs"</title>
    <h1>"Your runs"</h1>
  }
  <NoticeList/>
  match @side {
    some(:runner) => <RunnerRuns/>
    some(:guide) => <GuideRuns/>
    none => <GettingStarted me={@me}/>
  }
}

view GettingStarted(me: Me) {
  if not me.is_let_in {
    <div class="verdict reading-width" role="status">
      <strong>"A captain will let you in"</strong>
      <p>
        "They check who each newcomer is. We'll email you once they have, and you'll see the runs here."
      </p>
    </div>
  }
  if me.is_captain {
    <p class="reading-width">
      "You can "
      <a href="/schedule">"schedule runs"</a>
      " and "
      <a href="/people">"let people in"</a>
      " straight away. If you run or guide as well, fill this in."
    </p>
  }
  if me.side is none { <ProfileForm saved={none}/> }
}
