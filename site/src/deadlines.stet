// An offer's deadline is in Nepal's time on any device, as it is in the mail.
import locale
import ../../share/nepal { nepal_zone }

pub fn deadline_text(deadline: Moment) -> Text {
  "{locale.date_time(deadline, zone: nepal_zone)}, Nepal time"
}

pub view TimeLeft(deadline: Moment) {
  var now = Clock.now()

  task keep_up {
    loop {
      @now = Clock.now()
      await sleep(20s)
    }
  }

  "{time_left_text(deadline, @now)}"
}

// `relative_time` rounds down, which would take a day off an offer as soon as it's made.
fn time_left_text(deadline: Moment, now: Moment) -> Text {
  left = deadline - now
  if left <= 24h { return locale.relative_time(deadline, now) }
  days = (left + 12h).ms() / 24h.ms()
  "in {days.with_noun("day", "days")}"
}
