// Hours of the day. Hour 18 is the one from 6 pm to 7 pm, and every day is the same.

pub type Hours = List<Int> where it.size >= 1 and it.all(hour => 0 <= hour < 24)

pub const whole_day: List<Int> = List.filled_by(24, hour => hour)

// Puts the hours that someone chose in order, each once. It's none if they chose none, or one that
// no day has.
pub fn to_hours(chosen: [Int]) -> Hours? {
  if not chosen.all(hour => 0 <= hour < 24) { return none }
  Hours.of(whole_day.filter(hour => chosen.has(hour)))
}

// The hours from one time of day until another, which may be on the next day.
pub fn between(from: Int, until: Int) -> List<Int> {
  whole_day.filter(hour => if from < until {
    from <= hour < until
  } else {
    hour >= from or hour < until
  })
}

// The time at which an hour begins.
pub fn clock_text(hour: Int) -> Text {
  match hour {
    0 | 24 => "midnight"
    12 => "noon"
    1..=11 => "{hour} am"
    else => "{hour - 12} pm"
  }
}

pub fn hour_text(hour: Int) -> Text { "{clock_text(hour)}–{clock_text(hour + 1)}" }

// Gives runs of hours, as in "5 am–8 am, 10 pm–2 am".
pub fn hours_text(hours: [Int]) -> Text { spans(hours).join(", ") }

pub fn spans(hours: [Int]) -> List<Text> {
  if whole_day.all(hour => hours.has(hour)) { return ["all day"] }
  starts = whole_day.filter(hour => hours.has(hour) and not hours.has((hour + 23) % 24))
  starts.map(start => "{clock_text(start)}–{clock_text(end_of_run(hours, start))}")
}

// Keeps a span on one line where there can be no markup, as in a refusal. It gets no-break spaces,
// and a word joiner after its dash.
pub fn unbroken(span: Str) -> Text { span.replace(" ", "\u{a0}").replace("–", "–\u{2060}") }

fn end_of_run(hours: [Int], start: Int) -> Int {
  var end = start
  while hours.has(end) { end = (end + 1) % 24 }
  end
}
