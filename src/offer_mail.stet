// Tells an applicant of their offer by email, since it may expire before they next look.
import error
import smtp
import tzdata
import server/jobs
import server/mail
import server/saved_state { Tx }
import ../share/hours { hours_text }
import ../share/status { Offer }
import ../share/watts { watts_text }
import ./mail_settings { Mailer }
import ./request { Request }
import ./state { database }

// Each job holds a request's id.
data OfferMails {}

OfferMails is jobs.Queue { name = "offer_mails" }

pub fn add(edit tx: Tx, owner: Str, request_id: Str) {
  OfferMails {}.add(edit tx, owner, request_id)
}

// Sends them until the server stops. `account_mail.send_links` logs what's wrong with the settings.
pub fn send_all() {
  (mailer, site_url) = (mail_settings.mailer(), mail_settings.site_url()) catch _ { return }
  OfferMails {}.run_calls(database, :one_peer, job => send(mailer, site_url, job.value))
}

// If this fails, it's called again later. By then the offer may have gone, or the account been
// disabled, and nothing is sent.
fn send(mailer: Mailer, site_url: Href, id: Str) {
  saved = database.state().requests.get(id) else return
  :offered(offer) = saved.status else return
  applicant = database.members().get(saved.owner()) else return
  if applicant.disabled { return }
  address = smtp.Address.parse_international(applicant.name)
    else fail jobs.give_up(error.other("the applicant's address isn't valid"))

  message = smtp.Mail {
    sender: smtp.Mailbox { name: "", address: mailer.sender },
    to: [smtp.Mailbox { name: "", address }],
    subject: "You have an offer of power",
    text: letter(saved, offer, "{site_url}/requests/{id}"),
  }

  with mail.Transport = mailer.relay { jobs.require_sent(mail.try_send("", message)) }
}

fn letter(saved: Request, offer: Offer, link: Href) -> Text {
  nepal = tzdata.load("Asia/Kathmandu") else panic("that zone is built in")
  """
    The cooperative can offer you {watts_text(saved.watts)}, {hours_text(offer.hours)}.

    It's held for you until {nepal.format("%F at %H:%M", offer.expires)}, Nepal time. To accept or decline it, open:
    {link}

    """
}
