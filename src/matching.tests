import ./helpers { effort_of }

fn candidate(id: Str, outing_day: Int?) -> Candidate {
  Candidate {
    id,
    limits: effort_of("5:00", 10),
    last_outing: outing_day.map(day => Moment.epoch() + 24h * day),
  }
}

fn ranked_ids(candidates: [Candidate]) -> List<Text> {
  rank(candidates).map(guide => copy guide.id)
}

test "a new guide comes first, and then the one whose last outing is oldest" {
  guides = [candidate("recent", 90), candidate("new", none), candidate("old", -5)]
  expect ranked_ids(guides) == ["new", "old", "recent"]
}

test "guides who tie stay in the order that the runner listed them" {
  day: Int? = each(none, 7)
  expect ranked_ids([candidate("zoe", day), candidate("abe", day)]) == ["zoe", "abe"]
}

expect ranked_ids([]).is_empty()
