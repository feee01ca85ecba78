// What the overview asks someone to do next.
import icons { Icon }
import ../../share/stretches { Stretch }
import ../../src/requests { Listed }
import ./deadlines { deadline_text }
import ./labels { TermsText }

pub view OpenOffers(mine: [Listed]) {
  for listed in mine key listed.case.id {
    :offered(offer) = listed.case.status else continue
    <div class="alert warning prompt">
      <Icon name={icons.mail_open}/>
      <p>
        <strong>
          "You have an offer {if listed.earlier is none { "for" } else { "to change" }} {listed.case.application.title}: "
          <TermsText listed={listed}/>"."
        </strong>
        " Answer by {deadline_text(offer.expires)}."
      </p>
      <a class="button small" href="/requests/{listed.case.id}">"See the offer"</a>
    </div>
  }
}

pub view WaitingRequests(count: Int) {
  if count > 0 {
    <div class="alert prompt">
      <Icon name={icons.inbox}/>
      <p>"{count.with_noun("request is", "requests are")} waiting for an answer."</p>
      <a class="button small" href="/desk">"Go to the desk"</a>
    </div>
  }
}

// Shows until the line has some load on it.
pub view FirstSteps(line: [Stretch]) {
  if line[0].load.any(watts => watts > 0) { return }
  <div class="card stack">
    <h2>"Set up the desk"</h2>
    <ol>
      <Step href="/line" is_done={line[0].limit > 0} label="Enter the turbine's output"/>
      <Step
        href="/line"
        is_done={line.size > 1}
        label="Add the poles, and what each wire can carry"
      />
      <Step
        href="/desk/record"
        is_done={false}
        label="Record the homes and machines that are already connected"
      />
    </ol>
  </div>
}

view Step(href: Href, is_done: Bool, label: Str) {
  <li class.done={is_done}>
    if is_done {
      <Icon name={icons.circle_check}/>
      <span>{label}<span class="sr-only">" (done)"</span></span>
    } else {
      <Icon name={icons.circle}/>
      <a href={href}>{label}</a>
    }
  </li>
}
