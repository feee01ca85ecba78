// Tells an applicant of their offer by email, since it may expire before they next look. They're
// also told if it's withdrawn or its connection is disconnected, since they may be counting on it.
import error
import json { Json }
import smtp
import server/jobs
import server/mail
import server/saved_state { Tx }
import ./letters { Letter }
import ./mail_settings { Mailer }
import ./request { Request }
import ./state { database }

pub type Topic =
  | offer  // It's about whichever offer is open when it's sent.
  | withdrawal(reason: Text)
  | disconnection(reason: Text)  // The offer was of a change, and ended with its connection.

// A request and a Topic, in the form in which jobs have always been saved. So `withdrawal_reason`
// holds a disconnection's reason too. Only the two functions below use those last two fields.
data News { request_id: Text, withdrawal_reason: Text? = none, is_disconnection: Bool = false }

News is Json { is_saved = true }

fn News.new(request_id: Str, topic: Topic) -> News {
  claim result.request_id == request_id and result.topic() == topic

  match topic {
    :offer => News { request_id }
    :withdrawal(reason) => News { request_id, withdrawal_reason: reason }
    :disconnection(reason) => News { request_id, withdrawal_reason: reason, is_disconnection: true }
  }
}

fn News.topic(self) -> Topic {
  reason = @withdrawal_reason else return :offer
  if @is_disconnection { :disconnection(reason) } else { :withdrawal(reason) }
}

data OfferMails {}

OfferMails is jobs.Queue {
  name = "offer_mails"
  Value = News

  // An earlier release's job is just a request's id.
  fn read(saved: jobs.SavedJson) -> News {
    if saved.text().starts_with("\{") {
      saved.read<News>()
    } else {
      News { request_id: saved.text() }
    }
  }
}

// A request owns its jobs, so that its newest news can replace any that hasn't been sent.
pub fn add(edit tx: Tx, request_id: Str, topic: Topic) {
  OfferMails {}.remove_for(edit tx, request_id)
  OfferMails {}.add(edit tx, request_id, News(request_id, topic))
}

// Sends them until the server stops. `account_mail.send_links` logs what's wrong with the settings.
pub fn send_all() {
  (mailer, site_url) = (mail_settings.mailer(), mail_settings.site_url()) catch _ { return }
  OfferMails {}.run_calls(
    database,
    :peer_per_owner,  // so that no refusal of one request's mail holds up another's
    job => send(mailer, site_url, job.value),
    options: jobs.Options { max_concurrent_per_owner: 1 },  // so that none overtakes an older one
  )
}

// If this fails, it's called again for three days. By then the offer may have gone, or the account
// been disabled, and nothing is sent.
fn send(mailer: Mailer, site_url: Href, news: News) {
  saved = database.state().requests.get(news.request_id) else return
  letter = letter_for(news.topic(), saved, "{site_url}/requests/{news.request_id}") else return
  if is_too_late(letter) { return }
  address = address_of(saved) else return
  deliver(mailer, address, letter)
}

// It's none for an offer that's no longer open.
fn letter_for(topic: Topic, saved: Request, link: Href) -> Letter? {
  match topic {
    :offer => {
      :offered(offer) = saved.status else return none
      letters.of_offer(database.state(), saved, offer, link)
    }
    :withdrawal(reason) => letters.of_withdrawal(reason, link)
    :disconnection(reason) => letters.of_disconnection(reason, link)
  }
}

// `offers.expire` may not have run yet, as just after a start, so this looks at the deadline
// itself.
fn is_too_late(letter: Letter) -> Bool {
  letter.expires is some(deadline) and deadline <= Clock.now()
}

// It's none if the applicant's account is gone or disabled.
fn address_of(saved: Request) -> smtp.Address? {
  applicant = try database.members().get(saved.owner())
  if applicant.disabled { return none }
  smtp.Address.parse_international(applicant.name)
    else fail jobs.give_up(error.other("the applicant's address isn't valid"))
}

// Fails unless the relay takes it.
fn deliver(mailer: Mailer, address: smtp.Address, letter: Letter) {
  message = smtp.Mail {
    sender: smtp.Mailbox { name: "", address: mailer.sender },
    to: [smtp.Mailbox { name: "", address }],
    subject: letter.subject,
    text: letter.text,
  }

  // The relay may be slow, so this looks again just before it takes the mail.
  verdict = mail.try_send_smtp_if(mailer.relay, "", message, () => not is_too_late(letter))

  // A relay words a full mailbox as it does a bad address, so no refusal is taken as final.
  if verdict is :give_up(refusal, _) { fail copy refusal }
  jobs.require_sent(verdict)
}
