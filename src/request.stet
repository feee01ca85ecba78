// What's saved about a request for power.
import ../share/connection { Connection }
import ../share/hours { Hours }
import ../share/purpose { Purpose }
import ../share/status { Status }
import ../share/watts { Watts }

pub type Title = Text
  where not it.is_blank() and it.char_count() <= 60, "Say what it's for, in up to 60 characters."

pub type Phone = Text where it.char_count() <= 30, "Enter a phone number of up to 30 characters."
pub type Message = Text where it.char_count() <= 500, "Keep this to 500 characters."

// All that the sums and the rules need. A connection that an operator recorded has no applicant,
// until it's put in someone's name and `is_assigned`. A change to a connection is a request too,
// and `replaces` is that connection, whatever becomes of either. It has that name wherever it's
// passed.
pub data Request {
  applicant_id: Text?,
  pole: Int,
  watts: Watts,
  wanted: Hours,
  status: Status,
  made: Moment,
  replaces: Connection? = none,
  is_assigned: Bool = false,
}

// The rest of it, which only its applicant and the operators may read.
pub data Particulars { title: Title, purpose: Purpose, phone: Phone, note: Message }

// An entry in a request's history: what was done, and the status that it led to. `by_id` is "" if
// nobody did it, as when an offer expires.
pub data Event { at: Moment, by_id: Text, deed: Deed, status: Status, message: Message }

pub type Deed =
  | applied
  | changed
  | offered
  | withdrew
  | accepted
  | recorded
  | assigned
  | closed
  | reopened

// Who owns the private rows that it's given now. That's nobody if it has no applicant.
pub fn Request.owner(self) -> Text { @applicant_id else "" }

pub fn Request.is_closed(self) -> Bool { @status is :closed(_) }

// `replaces`, for as long as the change is waiting or offered.
pub fn Request.would_replace(self) -> Connection? {
  claim match @status {
    :waiting | :offered(_) => result == @replaces
    :connected(_) | :closed(_) => result is none
  }

  if @status is :waiting | :offered(_) { @replaces } else { none }
}

// Its terms, if it's a live connection.
pub fn Request.connection(self, id: Str) -> Connection? {
  :connected(hours) = @status else return none
  Connection { id, pole: @pole, watts: @watts, hours }
}
