// Helpers that read back what a screen shows, or what was mailed.
import test_tabs { BrowserTab, css }
import server/scenarios { Checkpoint, last_as_reply }
import ../share/hours { whole_day }

// What a chart says of one hour.
pub fn bar(tab: BrowserTab, hour: Int) -> Text {
  tab.attribute(css(".bar[data-hour='{hour}']"), "aria-label") else ""
}

// The hours whose bars have a part of this class.
pub fn hours_drawn(tab: BrowserTab, class: Str) -> List<Int> {
  whole_day.filter(hour => tab.count(css(".bar[data-hour='{hour}'] .{class}")) > 0)
}

pub fn style(tab: BrowserTab, selector: Str) -> Text {
  tab.attribute(css(selector), "style") else ""
}

// The cells in one column of a table, counting from 1.
pub fn column(tab: BrowserTab, number: Int) -> List<Text> {
  tab.texts(css("tbody tr > :nth-child({number})"))
}

pub fn mails_to(name: Str, since: Checkpoint) -> List<Text> {
  since.outgoing_calls("MAIL {name}@example.com").map(call => last_as_reply([call]).body)
}
