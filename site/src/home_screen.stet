// The first screen.
import ../../src/account
import ./layout { Shell }
import ./profile_screen { ProfileForm }

view Home() at "/" in Shell {
  live me = await Server.account.me()

  <title>"Welcome"</title>
  <h1>"Welcome, {@me.name}"</h1>
  if @me.side is none { <ProfileForm saved={none}/> }
}
