// The parts of a run that every kind of person is shown.
import icons { Icon }
import time
import ../../share/run_details { RunDetails }

// This repeats the heading beside it, so a screen reader skips it.
pub view DateTile(day: time.Date) {
  <div class="date-tile" aria-hidden="true">
    <span>{time.month_names[day.month - 1].first_bytes(3)}</span>
    <strong>"{day.day}"</strong>
  </div>
}

pub view MeetingPoint(details: RunDetails) {
  <p class="with-icon"><Icon name={icons.map_pin}/><span>"Meet at {details.place}"</span></p>
  if not details.note.is_blank() {
    <p class="with-icon muted">
      <Icon name={icons.info}/><span class="typed">{details.note}</span>
    </p>
  }
}
