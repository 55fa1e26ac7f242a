// Which of the free guides to suggest. This works on plain values, and knows nothing of the store.
import ../share/effort { Effort }

// A guide who is on the runner's list, and is free for her.
pub data Candidate {
  id: Text,
  limits: Effort,
  last_outing: Moment?,  // It's none if they've never run with this runner.
}

// The first is the suggestion.
pub fn rank(take candidates: List<Candidate>) -> List<Candidate> {
  // No guide is left out, and none is offered from elsewhere.
  claim every guide in candidates { result.has(guide) }
  claim every guide in result { candidates.has(guide) }

  // Nobody comes ahead of a guide who has waited longer.
  claim every i in 0..result.size {
    every j in i + 1..result.size { not has_waited_longer(result[j], result[i]) }
  }

  var ranked = candidates
  ranked.sort_by(guide => (guide.last_outing is not none, guide.last_outing else Moment.epoch()))
  ranked
}

// Never having run together counts as the longest wait of all.
pub spec fn has_waited_longer(guide: Candidate, other: Candidate) -> Bool {
  match (guide.last_outing, other.last_outing) {
    (_, none) => false
    (none, some(_)) => true
    (some(own), some(others)) => own < others
  }
}
