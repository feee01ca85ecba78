// Tells an applicant of their offer by email, since it may expire before they next look. They're
// also told if it's withdrawn or its connection is disconnected, since they may be counting on it.
import error
import json { Json }
import smtp
import tzdata
import server/jobs
import server/mail
import server/saved_state { Tx }
import ../share/connection { Connection }
import ../share/hours { hours_text }
import ../share/status { Offer }
import ../share/watts { watts_text }
import ./mail_settings { Mailer }
import ./request { Request }
import ./state { database }

// It's about a withdrawal if it has the reason for one, and otherwise about the open offer.
// `is_disconnection` says that the offer was of a change, and ended with its connection.
data News { request_id: Text, withdrawal_reason: Text? = none, is_disconnection: Bool = false }

News is Json { is_saved = true }

data OfferMails {}

OfferMails is jobs.Queue {
  name = "offer_mails"
  Value = News

  // An earlier release's job is just a request's id.
  fn read(saved: jobs.SavedJson) -> News {
    if saved.text().starts_with("\{") {
      saved.read<News>()
    } else {
      News { request_id: saved.text() }
    }
  }
}

pub fn add_offer(edit tx: Tx, request_id: Str) { add(edit tx, News { request_id }) }

pub fn add_withdrawal(edit tx: Tx, request_id: Str, reason: Str) {
  add(edit tx, News { request_id, withdrawal_reason: reason })
}

pub fn add_disconnection(edit tx: Tx, request_id: Str, reason: Str) {
  add(edit tx, News { request_id, withdrawal_reason: reason, is_disconnection: true })
}

// A request owns its jobs, so that its newest news can replace any that hasn't been sent.
fn add(edit tx: Tx, news: News) {
  OfferMails {}.remove_for(edit tx, news.request_id)
  OfferMails {}.add(edit tx, news.request_id, news)
}

// Sends them until the server stops. `account_mail.send_links` logs what's wrong with the settings.
pub fn send_all() {
  (mailer, site_url) = (mail_settings.mailer(), mail_settings.site_url()) catch _ { return }
  OfferMails {}.run_calls(
    database,
    :peer_per_owner,  // so that no refusal of one request's mail holds up another's
    job => send(mailer, site_url, job.value),
    options: jobs.Options { max_concurrent_per_owner: 1 },  // so that none overtakes an older one
  )
}

// If this fails, it's called again for three days. By then the offer may have gone, or the account
// been disabled, and nothing is sent.
fn send(mailer: Mailer, site_url: Href, news: News) {
  saved = database.state().requests.get(news.request_id) else return
  if is_too_late(news, saved) { return }
  link: Href = "{site_url}/requests/{news.request_id}"
  (subject, text) = match (news.withdrawal_reason, saved.status) {
    (some(reason), _) if news.is_disconnection =>
      ("Your connection and its offer have ended", disconnection_letter(reason, link))
    (some(reason), _) => ("Your offer of power was withdrawn", withdrawal_letter(reason, link))
    (none, :offered(offer)) => ("You have an offer of power", offer_letter(saved, offer, link))
    else => return
  }

  applicant = database.members().get(saved.owner()) else return
  if applicant.disabled { return }
  address = smtp.Address.parse_international(applicant.name)
    else fail jobs.give_up(error.other("the applicant's address isn't valid"))

  message = smtp.Mail {
    sender: smtp.Mailbox { name: "", address: mailer.sender },
    to: [smtp.Mailbox { name: "", address }],
    subject,
    text,
  }

  // The relay may be slow, so this looks again just before it takes the mail.
  verdict = mail.try_send_smtp_if(mailer.relay, "", message, () => not is_too_late(news, saved))

  // A relay words a full mailbox as it does a bad address, so no refusal is taken as final.
  if verdict is :give_up(refusal, _) { fail copy refusal }
  jobs.require_sent(verdict)
}

// `offers.expire` may not have run yet, as just after a start, so this looks at the deadline
// itself.
fn is_too_late(news: News, saved: Request) -> Bool {
  news.withdrawal_reason is none
    and saved.status is :offered(offer)
    and offer.expires <= Clock.now()
}

fn offer_letter(saved: Request, offer: Offer, link: Href) -> Text {
  nepal = tzdata.load("Asia/Kathmandu") else panic("that zone is built in")
  terms = if saved.replaces is some(replaces) {
    change_terms(replaces, saved, offer)
  } else {
    "{watts_text(saved.watts)}, {hours_text(offer.hours)}."
  }

  """
    The cooperative can offer you {terms}

    It's held for you until {nepal.format("%F at %H:%M", offer.expires)}, Nepal time. To accept or decline it, open:
    {link}

    """
}

fn change_terms(replaces: Connection, saved: Request, offer: Offer) -> Text {
  (line, lost) = (database.state().line(), replaces.lost_hours(offer.hours))
  loss = if lost.is_empty() { "" } else { " If you accept, you'd lose {hours_text(lost)}." }
  """
    {watts_text(saved.watts)} at {line.name(saved.pole)}, {hours_text(offer.hours)}.

    That would replace your {watts_text(replaces.watts)} at {line.name(replaces.pole)}, {hours_text(replaces.hours)}.{loss}
    """
}

// This gives no terms, since the request may have been edited or closed before it's sent.
fn withdrawal_letter(reason: Str, link: Href) -> Text {
  """
    The cooperative has withdrawn its offer, so that power is no longer held for you.

    The operator's reason: {reason}

    To see where your request stands, open:
    {link}

    """
}

fn disconnection_letter(reason: Str, link: Href) -> Text {
  """
    The cooperative has ended your connection, so the power that it offered in its place is no longer held for you.

    The operator's reason: {reason}

    To see the change that was closed, open:
    {link}

    """
}
