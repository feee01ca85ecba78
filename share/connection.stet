// A connection's terms, as a change to it has them. Those never change under one id, since an
// accepted change takes the connection's place under its own.
import ./hours { Hours }
import ./watts { Watts }

pub data Connection { id: Text, pole: Int, watts: Watts, hours: Hours }

pub fn Connection.has_terms(self, pole: Int, watts: Int, hours: [Int]) -> Bool {
  pole == @pole and watts == @watts and hours == @hours
}

// An offer's hours replace all of the old ones.
pub fn Connection.lost_hours(self, offered: [Int]) -> List<Int> {
  @hours.filter(hour => not offered.has(hour))
}

pub const same_terms_sentence = "Those are the connection's present terms, so nothing would change."
