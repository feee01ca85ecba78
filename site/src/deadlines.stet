// An offer's deadline is in Nepal's time on any device, as it is in the mail.
import locale

pub const nepal = "Asia/Kathmandu"

pub fn deadline_text(deadline: Moment) -> Text {
  "{locale.date_time(deadline, zone: nepal)}, Nepal time"
}
