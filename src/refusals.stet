// How the desk says that the line can't carry something.
import calls
import ../share/hours { hour_text, unbroken }
import ../share/stretches { Footprint, Stretch }
import ../share/watts { watts_text }

pub fn no_pole() -> calls.CallError { calls.invalid("That pole is no longer on the line.") }

pub fn no_room(stretch: Stretch, hour: Int, watts: Int, replaces: Footprint) -> calls.CallError {
  (spare, kept) = (watts_text(max(0, stretch.spare(hour))), replaces.on(stretch.id, hour))
  needed = if kept > 0 { "{watts_text(watts - kept)} more" } else { watts_text(watts) }
  calls.invalid(
    "That would overload {stretch.phrase()}. It has {spare} to spare at {unbroken(hour_text(hour))}, and this needs {needed}."
  )
}

pub fn offer_in_the_way(applicant_name: Str, stretch: Stretch, hour: Int) -> calls.CallError {
  calls.invalid(
    "An open offer to {applicant_name} would then overload {stretch.phrase()} at {unbroken(hour_text(hour))}. Withdraw that offer first."
  )
}
