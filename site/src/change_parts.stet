// Shows a change beside the connection that it would replace.
import router
import ../../src/requests { Earlier, Listed }
import ./labels { HoursText, TermsAt }

// Once a change is accepted, it's shown as a connection like any other.
pub fn replaces_unless_accepted(listed: Listed) -> Earlier? {
  was_accepted = listed.case.status is :connected(_) | :closed(:disconnected | :replaced(_))
  if was_accepted { none } else { listed.earlier }
}

pub view ChangeBadge(listed: Listed) {
  if replaces_unless_accepted(listed) is not none { <span class="badge hue-1">"Change"</span> }
}

pub view ReplacedTerms(replaces: Earlier) {
  <TermsAt
    watts={replaces.terms.watts}
    pole_name={replaces.pole_name}
    hours={replaces.terms.hours}
  />
}

// Draws nothing unless the request is a change. `label` says what its terms are, with these hours.
pub view BothTerms(listed: Listed, label: Str, hours: [Int]) {
  replaces = listed.earlier else return
  lost = replaces.terms.lost_hours(hours)

  <dl class="both-terms">
    <dt>"Connected now"</dt><dd><ReplacedTerms replaces={replaces}/></dd>
    <dt>{label}</dt>
    <dd>
      <TermsAt watts={listed.case.application.watts} pole_name={listed.pole_name} hours={hours}/>
    </dd>
  </dl>
  if not lost.is_empty() {
    <p class="alert warning lost-hours">
      <span>
        "The new hours replace the old, so accepting would lose "<HoursText hours={lost}/>"."
      </span>
    </p>
  }
}

// It keeps an operator in the Desk.
pub view RequestLink(id: Str, children: view()) {
  if router.segments().first() == "desk" {
    <a href="/desk/requests/{id}">children()</a>
  } else {
    <a href="/requests/{id}">children()</a>
  }
}
