// The small marks by which a request is known on every screen.
import icons { Icon }
import ../../share/purpose { Purpose }
import ../../share/status { Status }
import ../../share/hours { hours_text }
import ../../share/watts { watts_text }
import ../../src/requests { Listed }

pub view StatusBadge(status: Status) {
  <span
    class="badge"
    class.warning={status is :offered(_)}
    class.success={status is :connected(_)}
    class.primary={status is :waiting}
  >
    {status_label(status)}
  </span>
}

pub table status_label(status: Status) -> Str {
  :waiting               => "Waiting"
  :offered(_)            => "Offer open"
  :connected(_)          => "Connected"
  :closed(:canceled)     => "Canceled"
  :closed(:turned_down)  => "Turned down"
  :closed(:declined)     => "Declined"
  :closed(:expired)      => "Expired"
  :closed(:disconnected) => "Disconnected"
  :closed(:replaced(_))  => "Replaced"
  :closed(:dropped)      => "Closed"
}

pub view ApplyLink() {
  <a class="button primary" href="/apply"><Icon name={icons.plus}/>"Apply for power"</a>
}

pub view PurposeIcon(purpose: Purpose) {
  match purpose {
    :home => <Icon name={icons.house}/>
    :mill => <Icon name={icons.wheat}/>
    :welding => <Icon name={icons.anvil}/>
    :shop => <Icon name={icons.store}/>
    :other => <Icon name={icons.plug}/>
  }
}

pub view TermsText(listed: Listed) {
  "{watts_text(listed.case.application.watts)}, "
  <HoursText hours={listed.hours}/>
}

pub view TermsAt(watts: Int, pole_name: Str, hours: [Int]) {
  "{watts_text(watts)} at {pole_name}, "
  <HoursText hours={hours}/>
}

pub view HoursText(hours: [Int]) { <Spans text={hours_text(hours)}/> }

// Draws what `hours_text` gave, so that a line can break between two spans, but not inside one.
pub view Spans(text: Str) {
  for i, span in text.split_text(", ") key i {
    if i > 0 { ", " }
    <span class="hour-span">{span}</span>
  }
}
