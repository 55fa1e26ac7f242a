// Which guide to suggest. This works on plain values, and knows nothing of the store.
import ../share/effort { Effort }

// A guide who is on the runner's list, as things stand for one run.
pub data Candidate {
  id: Text,
  limits: Effort,
  is_coming: Bool,
  is_taken: Bool,        // They're already in a pair on this run, or on one that overlaps it.
  last_outing: Moment?,  // It's none if they've never run with this runner.
}

// Returns the guides that the runner could confirm. The first is the suggestion.
pub fn rank(runner: Effort, candidates: [Candidate]) -> List<Candidate> {
  // No runner is sent out with a guide who can't keep up, would stop short, or won't be there.
  claim every guide in result {
    guide.limits.pace.in_seconds() <= runner.pace.in_seconds()
      and guide.limits.distance >= runner.distance
      and guide.is_coming
      and not guide.is_taken
  }

  // Nor is one left without a guide who could have taken them, or offered one from elsewhere.
  claim every guide in candidates {
    if is_free_for(runner, guide) { result.has(guide) }
  }

  claim every guide in result { candidates.has(guide) }

  // Nobody comes ahead of a guide who has waited longer.
  claim every i in 0..result.size {
    every j in i + 1..result.size { not has_waited_longer(result[j], result[i]) }
  }

  var free = candidates.filter(guide => is_free_for(runner, guide))
  free.sort_by(guide => (guide.last_outing is not none, guide.last_outing else Moment.epoch()))
  free
}

fn is_free_for(runner: Effort, guide: Candidate) -> Bool {
  claim result == (guide.limits.covers(runner) and guide.is_coming and not guide.is_taken)

  guide.is_coming and not guide.is_taken and guide.limits.covers(runner)
}

// Never having run together counts as the longest wait of all.
pub spec fn has_waited_longer(guide: Candidate, other: Candidate) -> Bool {
  match (guide.last_outing, other.last_outing) {
    (_, none) => false
    (none, some(_)) => true
    (some(own), some(others)) => own < others
  }
}
