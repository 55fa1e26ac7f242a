// A captain records who ran.
import calls
import ../../src/records { Sheet }
import ./layout { announce }

// Most pairs do run, so each starts out ticked until the run has been recorded.
pub view RecordForm(sheet: Sheet) {
  live decision = calls.deciding_on(sheet)

  <form
    class="card reading-width"
    on.submit={
      await Server.records.save(@decision.seen, form)
      announce("The run has been recorded.")
    }
  >
    <h2>
      if sheet.is_recorded { "The record" } else { "Record this run" }
    </h2>
    if sheet.pairs.is_empty() {
      <p>"No pairs were confirmed for this run."</p>
    }
    <fieldset name="guides_who_ran" hidden={sheet.pairs.is_empty()}>
      <legend>"Who ran together?"</legend>
      for pair in sheet.pairs {
        <label class="tick">
          <input
            type="checkbox"
            name="guides_who_ran"
            value={pair.guide_id}
            checked={pair.did_run or not sheet.is_recorded}
          />
          "{pair.runner} with {pair.guide}"
        </label>
      }
      <small>"Each ticked pair counts as an outing. Clear any that didn't run."</small>
    </fieldset>
    <footer>
      <button class.primary={not sheet.is_recorded}>
        if sheet.is_recorded { "Correct the record" } else { "Record the run" }
      </button>
    </footer>
  </form>
}
