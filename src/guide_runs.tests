import test_tabs { css }
import server/scenarios { becomes_true, wait }
import ./clubs { Club, book, paired_club }
import ./helpers { new_runner, record, tick, verdicts }
import ./main { play }

test "a guide sees who has confirmed them, and how often they've run together"
    with scenarios, test_tabs {
  play(() => {
    club = paired_club()
    Club { captain, rae, gus, fay, .. } = club
    runs = [("09:10", copy gus), ("10:10", copy fay), ("11:10", copy gus)].map(
      ((at, guide)) => book(club, "2027-03-01", rae, guide, at: at)
    )
    wait(4h)
    record(captain, runs[0], [copy gus.id])
    record(captain, runs[1], [copy fay.id])
    record(captain, runs[2], [])

    tab = gus.client.open_tab("/")
    expect verdicts(tab) == ["You're guiding Rae"]
    expect tab.texts(css(".verdict p")) == ["5 km at 6 min per km. You've run together once."]
    expect verdicts(fay.client.open_tab("/")).is_empty()
  })
}

test "a guide is told how many runners within their limits have no guide"
    with scenarios, test_tabs {
  play(() => {
    Club { fay, run, .. } = paired_club()
    tick(run, [new_runner("Ron"), new_runner("Ria"), new_runner("Swift", "4:00")])
    _ = new_runner("Homebody")
    expect fay.client.open_tab("/").texts(css(".verdict"))
      == ["2 runners within your limits have no guide yet."]
  })
}

test "when a guide pulls out, the runner's open page offers the next" with scenarios, test_tabs {
  play(() => {
    Club { rae, gus, .. } = paired_club()
    (runner_tab, guide_tab) = (rae.client.open_tab("/"), gus.client.open_tab("/"))
    guide_tab.click("I can't make it on Saturday 6 March, 9:00 am")
    guide_tab.click("Pull out")
    expect not guide_tab.is_checked("I can guide on Saturday 6 March, 9:00 am")
    expect becomes_true(15s, () => verdicts(runner_tab) == ["Suggested guide: Fay"])
  })
}
