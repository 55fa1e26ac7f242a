import test_tabs { css }
import server/scenarios
import ./clubs { Club, run_together, small_club }
import ./helpers { confirm_guide, disable, list_guides, new_runner, signed_in }
import ./main { play }

test "a captain sees who depends on one guide, and what would help" with scenarios, test_tabs {
  play(() => {
    club = small_club()
    Club { captain, rae, gus, fay, run } = club
    (ann, bo) = (new_runner("Ann"), new_runner("Bo"))
    _ = new_runner("Swift", "4:00")
    list_guides(ann, [copy gus, copy fay])
    list_guides(bo, [copy gus])

    // Ann's two outings are with one guide, and being confirmed with Fay doesn't make her familiar.
    confirm_guide(ann, run, fay)
    run_together(club, [(rae, gus), (rae, fay), (ann, gus), (ann, gus), (bo, gus)])

    tab = captain.open_tab("/cover")
    expect tab.texts(css(".stats dd")) == ["2", "1", "1"]
    expect tab.texts(css(".tiles h3")) == ["Ann", "Bo", "Swift"]
    expect tab.texts(css(".tiles .verdict strong")) == ["Depends on Gus", "Depends on Gus"]
    expect tab.texts(css(".next-step")) == [
      "One run with Fay, already on their list, would add a familiar guide.",
      "You could introduce Fay, who can match them. Only the runner can add to their list.",
      "The group needs to find a new guide who can match them.",
    ]
    expect tab.texts(css("tbody strong")) == ["Swift", "Ann", "Bo", "Rae"]
    expect tab.texts(css("tbody .badge")) == ["Familiar", "New", "Familiar", "Familiar", "Familiar"]

    disable(captain, gus.id)
    tab.reload()
    expect tab.texts(css(".stats dd")) == ["1", "3", "0"]
    expect tab.texts(css(".tiles .verdict strong")) == ["Depends on Fay"]
  })
}

test "the screen says so if there are no runners, and is only for captains"
    with scenarios, test_tabs {
  play(() => {
    expect signed_in("admin").open_tab("/cover").has_text(css("main"), "Runners appear here once")
    Club { rae, gus, .. } = small_club()
    for member in [rae, gus] {
      expect member.client.send(Server.cover.runners()) fails e and e.kind is :forbidden
    }
  })
}
