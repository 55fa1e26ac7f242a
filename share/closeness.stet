// How well a runner knows a guide who is on their list.

pub const familiar_for_days = 90

pub type Closeness = familiar | faded | not_met | unable

// `days_ago` is how long it's been since their last outing.
pub fn of(is_able: Bool, days_ago: Size?) -> Closeness {
  // A runner never looks covered by a guide who couldn't take them, or whom they barely remember.
  claim (result is :familiar) == (is_able and days_ago is some(days) and days <= 90)

  if not is_able { return :unable }
  days = days_ago else return :not_met
  if days <= familiar_for_days { :familiar } else { :faded }
}

expect [of(true, 0), of(true, 90), of(true, 91), of(true, none), of(false, 0)]
  == [:familiar, :familiar, :faded, :not_met, :unable]
