// A captain adds a run, or edits one.
import editing { Draft }
import locale
import router
import text_search
import widgets/combobox { Option, SearchableSelect }
import ../../share/run_details { RunDetails, day_in_words }
import ../../src/account
import ../../src/schedule { Zones }
import ./layout { Field, Shell, announce }

view NewRun() at "/new-run" in Shell {
  live me = await Server.account.me()

  <title>"Add a run"</title>
  if @me.is_captain {
    <h1>"Add a run"</h1>
    <NewRunForm/>
  } else {
    <h1>"Only a captain can add a run."</h1>
  }
}

view NewRunForm() {
  var draft = Draft<RunDetails>.blank()
  live answer = Server.schedule.zones()

  zones = @answer else return

  <form
    class="card reading-width"
    edits={edit @draft}
    key="new"
    on.submit={
      await Server.schedule.add(form)
      announce("It's on the schedule.")
      router.push("/schedule")
    }
  >
    <Field label="Day" type="date" value={edit @draft.day} required/>
    <ZoneField name="zone_name" zones={zones}/>
    <RunFields run={edit @draft}/>
    <label>
      "Repeat"
      <select name="weeks" value="1">
        <option value="1">"Just this once"</option>
        for weeks in [2, 4, 8, 12, 26] {
          <option value="{weeks}">"Weekly, for {weeks} weeks"</option>
        }
      </select>
    </label>
    <footer>
      <button type="button" on.click={router.push("/schedule")}>"Back"</button>
      <button class="primary">"Add to the schedule"</button>
    </footer>
  </form>
}

view ZoneField(name: HtmlName, zones: Zones) {
  // This is a var, so that another captain's new run can't change it while the form is open.
  var first = zones.usual else locale.zone_name() else "UTC"
  var search = ""
  live matches = zones.names.filter(it => text_search.contains(it, @search.replace(" ", "_")))

  <div class="stack tight">
    <label for="zone">"Time zone"</label>
    <SearchableSelect
      id="zone"
      aria-describedby="zone-help"
      name={name}
      options={@matches.map(it => Option { value: it, label: it })}
      initial={Option { value: @first, label: @first }}
      no_options="No zone has that name. Try the nearest large city."
      on.search={@search = value}
      required
    />
    <small id="zone-help">"The one at the meeting point. To change it, type a city."</small>
  </div>
}

view EditRun(id: Text) at "/schedule/{id}/edit" in Shell {
  live run = await Server.schedule.to_edit(id)
  var draft = Draft.of(@run.details)

  <title>"Edit a run"</title>
  <hgroup>
    <h1>"Edit the run on {day_in_words(@run.details.day)}"</h1>
    <p>
      "Everyone who is coming is told of a new time or place. To move it to another day, cancel it and add a new one."
    </p>
  </hgroup>
  <form
    class="card reading-width"
    edits={edit @draft}
    key={id}
    on.submit={
      await Server.schedule.change(id, form)
      announce("The run has been changed.")
      router.push("/schedule/{id}")
    }
  >
    <RunFields run={edit @draft}/>
    <footer>
      <button type="button" on.click={router.push("/schedule/{id}")}>"Back"</button>
      <button class="primary">"Save"</button>
    </footer>
  </form>
}

view RunFields(edit run: Draft<RunDetails>) {
  <Field label="Start time" type="time" value={edit @run.time} required/>
  <Field label="Name of the run" value={edit @run.title} required/>
  <Field label="Meeting point" value={edit @run.place} required/>
  <label>
    "About the route (optional)"
    <textarea value={edit @run.note}></textarea>
    <small>"Mention the surface, and any steps, curbs or narrow parts."</small>
  </label>
}
