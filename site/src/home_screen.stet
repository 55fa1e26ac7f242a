// The first screen.
import ../../src/account
import ./layout { Shell }
import ./profile_screen { ProfileForm }

view Home() at "/" in Shell {
  live me = await Server.account.me()

  <title>"Welcome"</title>
  <h1>"Welcome, {@me.name}"</h1>
  if not @me.is_let_in {
    <section class="alert reading-width" role="status">
      <div>
        <h2>"A captain will let you in"</h2>
        <p>"They check who each newcomer is. You'll see the group's runs here once they have."</p>
      </div>
    </section>
  }
  if @me.side is none { <ProfileForm saved={none}/> }
}
