// How much one account may add. Anyone can join, and requests and their histories are kept for
// good, so without these one person could bury the desk.
import ./request { Request }
import ./state { Requests }

pub const max_waiting = 5
pub const max_daily_requests = 20

// Once a history has this many entries, only a change of its request's status adds to it.
pub const max_history = 30

// Numbers the days in Nepal, which is 5:45 ahead of UTC all year.
pub fn day_of(moment: Moment) -> Int { (moment + 345m).ms().floor_div(86_400_000) }

pub fn made_today(requests: Requests, applicant_id: Str, now: Moment) -> Int {
  requests.count_by(it => it.applied, (applicant_id, day_of(now)))
}

// A request's date has to be true, or it would count against another day, and jump the queue.
pub fn is_within_day(requests: Requests, was: Request?, new: Request?, now: Moment) -> Bool {
  after = new else return true
  if was is some(before) { return after.made == before.made }
  applicant_id = after.applicant_id else return after.made == now
  after.made == now and made_today(requests, applicant_id, now) <= max_daily_requests
}
