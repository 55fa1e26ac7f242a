import ./helpers { effort_of }

fn candidate(id: Str, outing_day: Int?) -> Candidate {
  Candidate {
    id,
    limits: effort_of("5:00", 10),
    is_coming: true,
    is_taken: false,
    last_outing: outing_day.map(day => Moment.epoch() + 24h * day),
  }
}

fn ranked_ids(candidates: [Candidate]) -> List<Text> {
  rank(effort_of("6:00", 5), candidates).map(guide => copy guide.id)
}

test "a new guide comes first, and then the one whose last outing is oldest" {
  guides = [candidate("recent", 90), candidate("new", none), candidate("old", -5)]
  expect ranked_ids(guides) == ["new", "old", "recent"]
}

test "guides who tie stay in the order that the runner listed them" {
  day: Int? = each(none, 7)
  expect ranked_ids([candidate("zoe", day), candidate("abe", day)]) == ["zoe", "abe"]
}

test "a guide exactly at the runner's pace and distance is able" {
  expect ranked_ids([Candidate { ..candidate("even", 1), limits: effort_of("6:00", 5) }])
    == ["even"]
}

test "a longer wait never makes up for being slow, short, absent or taken" {
  new = candidate("new", none)
  unsuitable = each(
    Candidate { ..new, limits: effort_of("6:01", 50) },
    Candidate { ..new, limits: effort_of("3:00", 4.9) },
    Candidate { ..new, is_coming: false },
    Candidate { ..new, is_taken: true },
  )
  expect ranked_ids([unsuitable, candidate("recent", 90)]) == ["recent"]
}

expect ranked_ids([]).is_empty()
