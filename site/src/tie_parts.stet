// Shows how well a runner knows their guides, to the runner and to captains.
import icons { Icon }
import locale
import ../../share/closeness { Closeness, familiar_for_days }
import ../../src/ties { Tie }
import ./wording { ago }

pub fn familiar_names(ties: [Tie]) -> List<Text> {
  ties.filter(tie => tie.closeness is :familiar).map(tie => copy tie.name).sorted()
}

pub fn history_of(tie: Tie) -> Text {
  days = tie.days_ago else return "No outings yet"
  if tie.outing_count == 1 { return "One outing, {ago(days)}" }
  "{tie.outing_count} outings, the latest {ago(days)}"
}

pub view ClosenessBadge(closeness: Closeness) {
  match closeness {
    :familiar => <span class="badge success"><Icon name={icons.check}/>"Familiar"</span>
    :faded => <span class="badge warning">"Out of practice"</span>
    :not_met => <span class="badge">"New"</span>
    :unable => <span class="badge">"Can't match"</span>
  }
}

// For the runner, whose listed guides these are.
pub view OwnCover(ties: List<Tie>) {
  live names = familiar_names(ties)

  <div class="verdict own-cover" class.good={@names.size > 1} class.wary={@names.size <= 1}>
    match @names {
      [] => <strong>"You have no familiar guide yet."</strong>
      [name] => <strong>"{name} is your only familiar guide."</strong>
      else => <strong>"You have {@names.size} familiar guides: {locale.list(@names)}."</strong>
    }
    <p>
      "A guide on your list stays familiar for {familiar_for_days} days after you run together. With two or more, one absence won't cancel your run."
    </p>
  </div>
}
