// Where an operator reopens an offer that has expired.
import calls
import widgets/toasts
import ../../src/reopening { Prospect }
import ../../src/requests { Listed }
import ./change_parts { BothTerms, RequestLink }
import ./days_and_message { DaysAndMessage }
import ./labels { StatusBadge, TermsAt }

pub view ReopenCard(listed: Listed) {
  live prospect = Server.reopening.prospect(listed.case.id)

  <div class="card stack reopening">
    <h2>"Offer the same terms again"</h2>
    if @prospect is some(some(found)) {
      <ReopenForm listed={listed} prospect={found}/>
    } else {
      <p class="skeleton"></p>
    }
  </div>
}

view ReopenForm(listed: Listed, prospect: Prospect) {
  live decision = calls.deciding_on(prospect.expired)
  live hours = prospect.expired.offer.hours

  <p class="terms">
    <TermsAt watts={listed.case.application.watts} pole_name={listed.pole_name} hours={@hours}/>
  </p>
  if prospect.obstacle is some(obstacle) {
    <p class="alert warning obstacle">{obstacle}</p>
  } else {
    <BothTerms listed={listed} label="To offer" hours={@hours}/>
  }
  if not prospect.later.is_empty() { <LaterRequests later={prospect.later}/> }
  <form
    class="whole-width"
    on.submit={
      await Server.reopening.reopen(@decision.seen, form)
      toasts.show("The offer has been reopened.", kind: :success)
    }
  >
    <DaysAndMessage choices={List.filled_by(30, i => i + 1)}/>
    <footer>
      <button class="primary" disabled={prospect.obstacle is not none}>"Reopen offer"</button>
    </footer>
  </form>
}

view LaterRequests(later: [Listed]) {
  <div class="alert warning later">
    <div>
      <p>
        if later.size == 1 {
          "The applicant has a later request or connection. Reopening counts on top of it."
        } else {
          "The applicant has later requests or connections. Reopening counts on top of them."
        }
        " Check that the same machine isn't counted twice."
      </p>
      <ul class="list">
        for other in later key other.case.id {
          <li>
            <div>
              <RequestLink id={other.case.id}>{other.case.application.title}</RequestLink>
              <small>
                <TermsAt
                  watts={other.case.application.watts}
                  pole_name={other.pole_name}
                  hours={other.hours}
                />
              </small>
            </div>
            <StatusBadge status={other.case.status}/>
          </li>
        }
      </ul>
    </div>
  </div>
}
