// Where an operator answers a request that's waiting.
import calls
import storage
import widgets/toasts
import ../../share/connection { same_terms_sentence }
import ../../share/status { disabled_sentence }
import ../../share/stretches { Footprint, Stretch, fitting_hours }
import ../../share/watts { watts_text }
import ../../src/addresses
import ../../src/offers
import ../../src/requests { Listed }
import ./change_parts { BothTerms }
import ./days_and_message { DaysAndMessage }
import ./hour_picker { HourPicker }
import ./labels { HoursText }
import ./offer_draft { OfferDraft }
import ./reason_button { ReasonButton }

pub view OfferForm(listed: Listed, path: [Stretch], replaces: Footprint) {
  live case = listed.case
  live decision = calls.deciding_on(@case)
  live is_applicant_disabled = Server.addresses.is_applicant_disabled(@case.id)
  live watts = @case.application.watts
  live fitting = fitting_hours(path, @watts, @case.application.hours, replaces: replaces)

  // This doesn't follow `fitting`, so what's about to be offered never changes unnoticed.
  var suggested =
    fitting_hours(path, @case.application.watts, @case.application.hours, replaces: replaces)
  live kept = storage.slot(offer_draft.key_for(@case.id), OfferDraft { hours: @suggested })
  live chosen = @kept.value.hours
  live changes_nothing =
    listed.earlier?.terms.has_terms(@case.application.pole, @watts, @chosen) == true

  <div class="card stack">
    <header class="row">
      <h2>"Make an offer"</h2>
      <ReasonButton
        label="Turn down"
        question="Turn this request down?"
        on.confirm={
          await Server.offers.turn_down(@decision.seen, value.reason)
          offer_draft.forget(@case.id)
        }
      />
    </header>
    if @is_applicant_disabled is none {
      <p class="skeleton"></p>
    } else if @is_applicant_disabled == true {
      <p class="alert warning">"{disabled_sentence} The request can wait, or be turned down."</p>
    } else if @fitting.is_empty() and @chosen.is_empty() {
      <p class="muted">"There's nothing to offer now. The request can wait until there's room."</p>
    } else {
      // `kept` has all of this form, so the page needn't store what's typed in it a second time.
      <form
        class="whole-width"
        data-never-store=""
        on.submit={
          await Server.offers.make(@decision.seen, @chosen, form)
          offer_draft.forget(@case.id)
          toasts.show("The offer has been made.", kind: :success)
        }
      >
        <HourPicker
          legend="Hours to offer"
          chosen={@chosen}
          allowed={@fitting + @chosen}
          path={path}
          watts={@watts}
          replaces={replaces}
          on.change={@kept.change(draft => { draft.hours = value })}
        >
          if @chosen != @fitting {
            <button
              type="button"
              class="small"
              on.click={@kept.set(OfferDraft { ..@kept.value, hours: @fitting })}
            >
              "Choose all that fit"
            </button>
          }
        </HourPicker>
        <StaleHours chosen={@chosen} asked={@case.application.hours} fitting={@fitting}/>
        if not @chosen.is_empty() {
          <BothTerms listed={listed} label="To offer" hours={@chosen}/>
        }
        if @changes_nothing { <p class="alert warning">{same_terms_sentence}</p> }
        <DaysAndMessage
          choices={[1, 3, 7, 14, 30]}
          days={@kept.value.days}
          message={@kept.value.message}
          on.days={@kept.change(draft => { draft.days = value })}
          on.message={@kept.change(draft => { draft.message = value })}
        />
        <footer>
          if not @chosen.is_empty() {
            <output>"{watts_text(@watts)}, "<HoursText hours={@chosen}/></output>
          }
          <button class="primary" disabled={@chosen.is_empty() or @changes_nothing}>
            "Send offer"
          </button>
        </footer>
      </form>
    }
  </div>
}

// Points out the ticked hours for which the server would now refuse the offer.
view StaleHours(chosen: [Int], asked: [Int], fitting: [Int]) {
  live unasked = chosen.filter(hour => not asked.has(hour))
  live full = chosen.filter(hour => asked.has(hour) and not fitting.has(hour))

  for (why, hours) in [("No longer asked for", @unasked), ("No longer fits", @full)] key why {
    if hours.is_empty() { continue }
    <p class="alert warning stale-hours">
      <span>"{why}: "<HoursText hours={hours}/>". Untick that to offer the rest."</span>
    </p>
  }
}
