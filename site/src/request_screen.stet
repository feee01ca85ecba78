// One request, for its applicant or an operator.
import locale
import widgets/dialog
import ../../share/stretches { Stretch, path_to, shown_footprint }
import ../../share/watts { watts_text }
import ../../src/account
import ../../src/addresses
import ../../src/applying
import ../../src/requests { Detail, Entry, Listed }
import ../../src/supply
import ./change_parts {
  BothTerms, ChangeBadge, ReplacedTerms, RequestLink, replaces_unless_accepted,
}
import ./fit_panel { FitPanel }
import ./labels { HoursText, StatusBadge, status_label }
import ./layout { Shell }
import ./offer_form { OfferForm }
import ./reopen_form { ReopenCard }
import ./terms_cards { ConnectionCard, OfferCard }

view RequestScreen(id: Text) at "/requests/{id}" in Shell {
  live detail = await Server.requests.one(id)
  live line = await Server.supply.stretches()
  live is_operator = await Server.account.is_operator()

  <RequestPage detail={@detail} line={@line} is_operator={@is_operator}/>
}

// The same, at an address that keeps an operator in the Desk. A view has only one address, and only
// a view with an address can await a query, so all that the two can share is in RequestPage.
view DeskRequestScreen(id: Text) at "/desk/requests/{id}" in Shell {
  live detail = await Server.requests.one(id)
  live line = await Server.supply.stretches()
  live is_operator = await Server.account.is_operator()

  <RequestPage detail={@detail} line={@line} is_operator={@is_operator}/>
}

view RequestPage(detail: Detail, line: [Stretch], is_operator: Bool) {
  live case = detail.listed.case
  live path = path_to(line, @case.application.pole)
  live replaces = shown_footprint(line, detail.listed.earlier?.terms)
  live message = detail.history.last()?.message else ""

  <title>{@case.application.title}</title>
  <header>
    <hgroup>
      <h1>{@case.application.title}</h1>
      <p>
        <StatusBadge status={@case.status}/>" "<ChangeBadge listed={detail.listed}/>
        " {detail.listed.applicant else "Recorded by an operator"} · {watts_text(@case.application.watts)} at {detail.listed.pole_name}"
      </p>
    </hgroup>
    if detail.is_mine { <ApplicantsTools detail={detail}/> }
  </header>
  <div class="with-aside">
    <div class="stack">
      match @case.status {
        :waiting => {
          if detail.is_mine {
            <p class="alert">
              "Your request is with the operator. No power is held for it until you get an offer."
              if detail.listed.earlier is not none { " Your connection goes on as it is." }
            </p>
          }
          <BothTerms listed={detail.listed} label="Asked for" hours={@case.application.hours}/>
          <FitPanel
            path={@path}
            watts={@case.application.watts}
            hours={@case.application.hours}
            replaces={@replaces}
          />
          if is_operator {
            <OfferForm key={@case.id} listed={detail.listed} path={@path} replaces={@replaces}/>
          }
        }
        :offered(offer) => <OfferCard
          key={@case.id}
          listed={detail.listed}
          offer={offer}
          message={@message}
          is_mine={detail.is_mine}
          is_operator={is_operator}
        />
        :connected(_) => <ConnectionCard
          listed={detail.listed}
          open_change={detail.open_change}
          is_operator={is_operator}
        />
        :closed(ending) => {
          <Outcome listed={detail.listed} reason={@message} is_operator={is_operator}/>
          if ending is :expired and is_operator {
            <ReopenCard key={@case.id} listed={detail.listed}/>
          }
        }
      }
    </div>
    if is_operator {
      <OperatorsAside detail={detail}/>
    } else {
      <Aside detail={detail} address={none} accounts={[]}/>
    }
  </div>
}

view OperatorsAside(detail: Detail) {
  live address = Server.addresses.of_applicant(detail.listed.case.id)
  live accounts = Server.addresses.in_history(detail.listed.case.id)

  <Aside detail={detail} address={@address else none} accounts={@accounts else []}/>
}

// `address` is the applicant's, and `accounts` has the one behind each entry in the history.
view Aside(detail: Detail, address: Text?, accounts: [Text?]) {
  <aside class="stack">
    <Facts listed={detail.listed} address={address}/>
    <h2>"History"</h2>
    <ol class="history">
      for i, entry in detail.history key i {
        <HistoryEntry listed={detail.listed} entry={entry} address={accounts.get(i) else none}/>
      }
    </ol>
  </aside>
}

view ApplicantsTools(detail: Detail) {
  case = detail.listed.case

  if case.status is :waiting {
    <div class="row">
      <button
        class="ghost"
        on.click={
          if await dialog.confirm(
            "Cancel this request?",
            accept: "Cancel it",
            decline: "Keep it",
            is_destructive: true,
          ) {
            await Server.applying.cancel(case.id)
          }
        }
      >
        "Cancel request"
      </button>
      <a class="button" href="/requests/{case.id}/change">"Change"</a>
    </div>
  } else if case.status is :connected(_) {
    if detail.open_change is none {
      <a class="button" href="/requests/{case.id}/new-terms">"Ask for a change"</a>
    }
  } else if case.status is :closed(ending) and ending is not :replaced(_) {
    // A new application would count on top of the connection that's still there.
    if ending is not :dropped and replaces_unless_accepted(detail.listed) is some(replaces) {
      <a class="button primary" href="/requests/{replaces.terms.id}/new-terms">"Ask again"</a>
    } else {
      <a class="button primary" href="/requests/{case.id}/again">"Apply again"</a>
    }
  }
}

view Outcome(listed: Listed, reason: Str, is_operator: Bool) {
  status = listed.case.status

  <div class="card stack">
    <h2>{status.sentence()}</h2>
    if not reason.is_blank() { <q>{reason}</q> }
    if status is :closed(:replaced(by)) {
      <p><RequestLink id={by}>"See the terms that replaced them"</RequestLink></p>
    } else if status is not :closed(:dropped) and replaces_unless_accepted(listed) is not none {
      <p>"The connection was left as it was."</p>
    }
    if status is :closed(:expired) and not is_operator {
      again = if listed.earlier is none { "apply again" } else { "ask for the change again" }
      <p>"You can ask an operator to reopen it, or {again}."</p>
    }
  </div>
}

view Facts(listed: Listed, address: Text?) {
  live asked = listed.case.application

  <dl class="facts card">
    <dt>"For"</dt><dd>{@asked.purpose.label}</dd>
    <dt>"Pole"</dt><dd>{listed.pole_name}</dd>
    <dt>"Power"</dt><dd>{watts_text(@asked.watts)}</dd>
    <dt>
      if listed.is_recorded { "Hours" } else { "Asked for" }
    </dt>
    <dd><HoursText hours={@asked.hours}/></dd>
    if listed.earlier is some(replaces) {
      <dt>
        if replaces_unless_accepted(listed) is none { "Earlier terms" } else { "Change from" }
      </dt>
      <dd>
        <RequestLink id={replaces.terms.id}><ReplacedTerms replaces={replaces}/></RequestLink>
      </dd>
    }
    if address is some(applicants) {
      <dt>"Account"</dt><dd class="account-address">{applicants}</dd>
    }
    if not @asked.phone.is_blank() { <dt>"Phone"</dt><dd>{@asked.phone}</dd> }
    if not @asked.note.is_blank() { <dt>"Note"</dt><dd>{@asked.note}</dd> }
  </dl>
}

view HistoryEntry(listed: Listed, entry: Entry, address: Text?) {
  <li>
    <p><WhatHappened listed={listed} entry={entry}/></p>
    if not entry.message.is_blank() { <q>{entry.message}</q> }
    if address is some(known) { <small class="muted account-address">{known}</small> }
    <small class="muted">{locale.date_time(entry.at)}</small>
  </li>
}

view WhatHappened(listed: Listed, entry: Entry) {
  match entry.deed {
    :applied if listed.earlier is not none => "{entry.by} asked for a change"
    :applied => "{entry.by} applied"
    :changed => "{entry.by} changed the request"
    :offered => {
      "{entry.by} offered "
      <HoursText hours={entry.status.held_hours()}/>
    }
    :reopened => "{entry.by} reopened the offer"
    :withdrew => "{entry.by} withdrew the offer"
    :accepted => "{entry.by} accepted"
    :recorded => "{entry.by} recorded this connection"
    :assigned => "{entry.by} put it in the name of {listed.applicant else "its holder"}"
    :closed if entry.status is :closed(:expired) => "The offer expired"
    :closed
      if entry.status is :closed(:replaced(_)) => "{entry.by} accepted a change to these terms"
    :closed => "{status_label(entry.status)} by {entry.by}"
  }
}
