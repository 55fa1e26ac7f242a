import server/saved_state
import server/scenarios { checkpoint, kill, main_host, start, wait }
import ./clubs { Club, ShortClub, club_short_of_guides, paired_club }
import ./helpers { ask_for_guide, disable, mailed, pull_out, told }
import ./main { play }

const saturday = "Saturday 6 March, 9:00 am"

data EarlierOutbox {}

EarlierOutbox is jobs.Queue {
  name = "notices"
  Value = NoticeKey
}

test "mail that an earlier release left waiting is still sent" with scenarios {
  play(() => {
    Club { captain, gus, fay, run, .. } = paired_club()
    disable(captain, fay.id)
    id = gus.client.send(Server.notices.mine())[0].id
    wait(1m)
    kill()
    main_host().run_function(() => {
      with saved_state.Store = database.open(state.store_options) {
        database.change(rules.no_caller(), (_, tx) => {
          EarlierOutbox {}.add(edit tx, gus.id, NoticeKey { person_id: gus.id, id })
          Losses {}.add(edit tx, fay.id, Loss { person_id: fay.id, run_ids: [run] })
        })
      }
    })

    since = checkpoint()
    start([])
    wait(1m)
    expect mailed("Gus", since) == ["Rae has confirmed you as their guide on {saturday}."]
    expect mailed("Fay", since)
      == ["Your account is disabled, and you're no longer paired on {saturday}."]
  })
}

fn asked(name: Str) -> Text { "{name} has asked for a guide on {saturday}." }

test "a start withdraws the notices of ended requests that an earlier release left" with scenarios {
  play(() => {
    ShortClub { cal, rae, ron, gus, fay, run, .. } = club_short_of_guides()
    pull_out(run, gus, ron)
    for runner in [rae, ron] {
      ask_for_guide(runner, run)
      wait(1m)
    }

    kill()

    // That release removed only the request's row.
    main_host().run_function(() => {
      with saved_state.Store = database.open(state.store_options) {
        database.change(rules.no_caller(), (db, _) => db.requests.remove((run, rae.id)))
        expect database.state().notices.all().values().any(notice => notice.text == asked("Rae"))
      }
    })

    since = checkpoint()
    start([])
    expect told(cal) == [asked("Ron")]
    expect told(fay.client)
      == ["A runner needs a guide on {saturday}. If you can come, please tick that run."]
    wait(1m)
    expect since.outgoing_calls("MAIL").is_empty()
  })
}
