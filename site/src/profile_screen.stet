// Where someone says whether they run or guide, and how fast and how far.
import editing { Draft }
import ../../src/account
import ../../src/profiles { OwnProfile }
import ../../src/cards
import ./card_parts { CardForm }
import ./layout { Field, Shell, announce }

view ProfileScreen() at "/profile" in Shell {
  live me = await Server.account.me()
  live profile = await Server.profiles.mine()
  live card = await Server.cards.mine()

  <title>"Your profile"</title>
  <header>
    <hgroup><h1>"Your profile"</h1><p>{@me.name}</p></hgroup>
    <a class="button" href="/account">"Name and password"</a>
  </header>
  <div class="forms">
    <ProfileForm saved={@profile}/>
    <CardForm saved={@card} is_guide={@me.side == :guide}/>
  </div>
}

pub view ProfileForm(saved: OwnProfile?) {
  var draft = Draft.of(saved)
  var warning: Text? = none
  live is_guide = @draft.side.value() is some(:guide)

  <form
    class="card reading-width"
    edits={edit @draft}
    key="profile"
    on.submit={
      typed = @draft.value()
      await Server.profiles.save(form) catch refusal {
        if refusal.code == "ends_pairings" { @warning = refusal.message }
        fail refusal
      }
      @warning = none
      if typed is some(profile) { announce("Saved. {summary(profile)}") }
    }
  >
    <h2>"Pace and distance"</h2>
    <fieldset>
      <legend>"I am"</legend>
      <label>
        <input type="radio" name="side" value="runner" checked={edit @draft.side}/>
        "A blind or partially sighted runner"
      </label>
      <label>
        <input type="radio" name="side" value="guide" checked={edit @draft.side}/>"A sighted guide"
      </label>
    </fieldset>
    <fieldset>
      <legend>
        if @is_guide { "The fastest pace you can guide at, per km" } else { "Your pace, per km" }
      </legend>
      <div class="figures">
        <Field
          label="Minutes"
          inputmode="numeric"
          value={edit @draft.effort.pace.minutes}
          required
        />
        <Field
          label="Seconds"
          inputmode="numeric"
          value={edit @draft.effort.pace.seconds}
          required
        />
      </div>
      if @is_guide {
        <small>"Choose a pace at which you can still talk and look ahead."</small>
      }
    </fieldset>
    <fieldset>
      <legend>
        if @is_guide { "The farthest you can guide" } else { "How far you run" }
      </legend>
      <div class="figures">
        <Field label="Kilometers" inputmode="decimal" value={edit @draft.effort.distance} required/>
      </div>
    </fieldset>
    if @warning is some(warning) {
      <label class="tick" key={warning}>
        <input type="checkbox" name="agreed_to" value={warning}/>"End those pairings"
      </label>
    }
    <footer><button class="primary">"Save profile"</button></footer>
  </form>
}

fn summary(profile: OwnProfile) -> Text {
  match profile.side {
    :runner => "You run {profile.effort.in_words()}."
    :guide => "You can guide up to {profile.effort.in_words()}."
  }
}
