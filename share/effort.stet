// A pace and a distance. For a runner they're what they run, and for a guide they're the limits.

pub type Minutes = Int where 2 <= it <= 20, "Enter 2 to 20 minutes."
pub type Seconds = Int where 0 <= it <= 59, "Enter 0 to 59 seconds."

// The time that one kilometer takes, so a smaller pace is a faster one.
pub data Pace { minutes: Minutes, seconds: Seconds = 0 }

pub type Kilometers = Decimal(1) where 0.5 <= it <= 100, "Enter 0.5 to 100 km, such as 5 or 21.1."

pub data Effort { pace: Pace, distance: Kilometers }

pub fn Pace.in_seconds(self) -> Int { @minutes * 60 + @seconds }

// Whether a guide with these limits can match a runner. A guide can always go slower, or less far.
pub fn Effort.covers(self, runner: Effort) -> Bool {
  // Every rule about pace rests on this function, so the claim compares paces in another way.
  claim result
    == ((@pace.minutes, @pace.seconds) <= (runner.pace.minutes, runner.pace.seconds)
      and @distance >= runner.distance)

  @pace.in_seconds() <= runner.pace.in_seconds() and @distance >= runner.distance
}

// A screen reader would say "6:30" as a time of day, so the units are written out.
pub fn Pace.in_words(self) -> Text {
  if @seconds == 0 { "{@minutes} min per km" } else { "{@minutes} min {@seconds} sec per km" }
}

pub fn distance_in_words(distance: Kilometers) -> Text {
  if distance.units % 10 == 0 { "{distance.units / 10} km" } else { "{distance} km" }
}

pub fn Effort.in_words(self) -> Text { "{distance_in_words(@distance)} at {@pace.in_words()}" }

expect Effort { pace: Pace { minutes: 6 }, distance: 10 }.in_words() == "10 km at 6 min per km"

expect Effort { pace: Pace { minutes: 5, seconds: 5 }, distance: 21.1 }.in_words()
  == "21.1 km at 5 min 5 sec per km"
