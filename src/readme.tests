// Follows the example in README.md, step by step.
import test_tabs { BrowserTab, css, open_tab }
import server/scenarios { wait }
import ./helpers { join_by_form, sign_in_by_form, verdicts }
import ./main { play }

fn become(tab: BrowserTab, name: Str) {
  tab.click("Sign out")
  sign_in_by_form(tab, name, "a-password")
}

test "the README's example goes from an empty server to a recorded run" with scenarios, test_tabs {
  play(() => {
    (tab, when) = (open_tab("/"), "Monday 1 March, 9:05 am")
    for (name, side, minutes, distance) in [
      ("Gus", "A sighted guide", "5", "10"),
      ("Rae", "A blind or partially sighted runner", "6", "5"),
    ] {
      join_by_form(tab, name)
      tab.click(side)
      tab.type("Minutes", minutes)
      tab.type("Seconds", "0")
      tab.type("Kilometers", distance)
      tab.click("Save profile")
      tab.click("Sign out")
    }

    sign_in_by_form(tab, "admin", "a-password")
    for control in ["People", "Let Gus in", "Let Rae in", "Schedule", "Add a run"] {
      tab.click(control)
    }

    tab.type("Day", "2027-03-01")
    tab.type("Start time", "09:05")
    tab.type("Name of the run", "Park loop")
    tab.type("Meeting point", "the north gate")
    tab.click("Add to the schedule")

    become(tab, "Gus")
    tab.click("I can guide on {when}")
    become(tab, "Rae")
    for control in ["Guides", "On my list: Gus", "Runs"] { tab.click(control) }
    expect verdicts(tab) == ["Suggested guide: Gus"]
    tab.click("Confirm Gus for {when}")
    expect verdicts(tab) == ["Gus is guiding you"]

    wait(5m)
    become(tab, "admin")
    tab.click("Schedule")
    tab.click(css("[aria-label='Waiting to be recorded'] a"))
    expect tab.is_checked("Rae with Gus")
    tab.click("Record the run")
    tab.click("Cover")
    expect tab.texts(
      css("[aria-label='One absence from missing a run'] :is(h3, strong, .next-step)")
    ) == ["Rae", "Depends on Gus", "The group needs to find a new guide who can match them."]
  })
}
