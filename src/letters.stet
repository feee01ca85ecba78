// The words of each mail about an offer. `link` leads to its request.
import tzdata
import ../share/connection { Connection }
import ../share/hours { hours_text }
import ../share/nepal { nepal_zone }
import ../share/status { Offer }
import ../share/watts { watts_text }
import ./request { Request }
import ./state { State }

// `expires` is when it would stop being true, if it ever would.
pub data Letter { subject: Text, text: Text, expires: Moment? = none }

pub fn of_offer(db: State, saved: Request, offer: Offer, link: Href) -> Letter {
  nepal = tzdata.load(nepal_zone) else panic("that zone is built in")
  terms = if saved.replaces is some(replaces) {
    change_terms(db, replaces, saved, offer)
  } else {
    "{watts_text(saved.watts)}, {hours_text(offer.hours)}."
  }

  text: Text = """
    The cooperative can offer you {terms}

    It's held for you until {nepal.format("%F at %H:%M", offer.expires)}, Nepal time. To accept or decline it, open:
    {link}

    """
  Letter { subject: "You have an offer of power", text, expires: offer.expires }
}

fn change_terms(db: State, replaces: Connection, saved: Request, offer: Offer) -> Text {
  (line, lost) = (db.line(), replaces.lost_hours(offer.hours))
  loss = if lost.is_empty() { "" } else { " If you accept, you'd lose {hours_text(lost)}." }
  """
    {watts_text(saved.watts)} at {line.name(saved.pole)}, {hours_text(offer.hours)}.

    That would replace your {watts_text(replaces.watts)} at {line.name(replaces.pole)}, {hours_text(replaces.hours)}.{loss}
    """
}

// This gives no terms, since the request may have been edited or closed before it's sent.
pub fn of_withdrawal(reason: Str, link: Href) -> Letter {
  text: Text = """
    The cooperative has withdrawn its offer, so that power is no longer held for you.

    The operator's reason: {reason}

    To see where your request stands, open:
    {link}

    """
  Letter { subject: "Your offer of power was withdrawn", text }
}

pub fn of_disconnection(reason: Str, link: Href) -> Letter {
  text: Text = """
    The cooperative has ended your connection, so the power that it offered in its place is no longer held for you.

    The operator's reason: {reason}

    To see the change that was closed, open:
    {link}

    """
  Letter { subject: "Your connection and its offer have ended", text }
}
