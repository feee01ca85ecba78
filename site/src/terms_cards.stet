// What has been offered or connected, and the buttons with which each person can answer or end it.
import calls
import widgets/dialog
import ../../share/hours { hour_text, whole_day }
import ../../share/status { Offer }
import ../../src/connections
import ../../src/offers
import ../../src/requests { Listed }
import ./change_parts { BothTerms, RequestLink }
import ./deadlines { TimeLeft, deadline_text }
import ./holder_button { HolderButton }
import ./labels { HoursText, TermsText }
import ./load_chart { HourLabels }
import ./offer_draft
import ./reason_button { ReasonButton }

pub view OfferCard(listed: Listed, offer: Offer, message: Str, is_mine: Bool, is_operator: Bool) {
  live decision = calls.deciding_on(listed.case)

  task forget_draft { offer_draft.forget_if_sent(listed.case.id, offer, message) }

  <div class="card stack offer">
    <Terms
      heading={if is_mine { "You have an offer" } else { "Waiting for the applicant's answer" }}
      listed={listed}
    />
    <BothTerms listed={listed} label="Offered" hours={offer.hours}/>
    if not message.is_blank() { <q>{message}</q> }
    <p class="deadline">
      "This power is held until {deadline_text(offer.expires)} ("
      <TimeLeft deadline={offer.expires}/>
      ")."
    </p>
    <div class="row">
      if is_mine {
        <button class="primary" on.click={await Server.offers.accept(@decision.seen)}>
          "Accept offer"
        </button>
        <button
          on.click={
            if await confirm_declining(listed) { await Server.offers.decline(@decision.seen) }
          }
        >
          "Decline"
        </button>
      }
      if is_operator {
        <ReasonButton
          label="Withdraw offer"
          question="Withdraw this offer?"
          on.confirm={await Server.offers.withdraw(@decision.seen, value.reason)}
        />
      }
    </div>
  </div>
}

fn confirm_declining(listed: Listed) -> Bool {
  await dialog.confirm(
    "Decline this offer?",
    detail: if listed.earlier is none {
      "Your request will be closed, and the power can go to someone else."
    } else {
      "Your connection will go on as it is, and anything more that's held can go to someone else."
    },
    accept: "Decline it",
    decline: "Go back",
    is_destructive: true,
  )
}

pub view ConnectionCard(listed: Listed, open_change: Text?, is_operator: Bool) {
  live decision = calls.deciding_on(listed.case)

  <div class="card stack connection">
    <Terms heading="Connected for these hours, every day" listed={listed}/>
    if open_change is some(id) {
      <p class="alert">
        <span>
          "A change to this connection has been asked for. "
          <RequestLink id={id}>"See the change"</RequestLink>
        </span>
      </p>
    }
    if is_operator {
      <div class="row">
        if listed.applicant is none { <HolderButton case={listed.case}/> }
        <ReasonButton
          label="Disconnect"
          question={
            if open_change is none {
              "End this connection?"
            } else {
              "End this connection, and close its change?"
            }
          }
          on.confirm={await Server.connections.disconnect(@decision.seen, value.reason)}
        />
      </div>
    }
  </div>
}

view Terms(heading: Str, listed: Listed) {
  live left_out = listed.case.application.hours.filter(hour => not listed.hours.has(hour))

  <h2>{heading}</h2>
  <p class="terms"><TermsText listed={listed}/></p>
  <div>
    <div class="day-strip" aria-hidden="true">
      for hour in whole_day {
        <i
          class.fits={listed.hours.has(hour)}
          class.too-much={@left_out.has(hour)}
          data-tip={hour_text(hour)}
        ></i>
      }
    </div>
    <HourLabels/>
  </div>
  if not @left_out.is_empty() {
    <p class="alert warning">
      <span>"Restricted hours. This doesn't include "<HoursText hours={@left_out}/>"."</span>
    </p>
  }
}
