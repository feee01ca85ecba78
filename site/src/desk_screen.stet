// The operator's lists of every request, by where it stands.
import fields
import icons { Icon }
import locale
import extra/data_table { Column, DataTable }
import widgets/tabs
import ../../share/hours { hours_text }
import ../../share/nepal { nepal_zone }
import ../../share/status { Status }
import ../../share/stretches { Footprint, Stretch, fitting_hours, path_to, shown_footprint }
import ../../share/watts { watts_text }
import ../../src/addresses
import ../../src/applying { Application }
import ../../src/requests { Listed }
import ../../src/supply
import ./change_parts { replaces_unless_accepted }
import ./labels { Spans, status_label }
import ./layout { Shell }

table Tray  | label: Str  | date_label: Str        | empty: Str {
  waiting   | "Waiting"   | "Applied"              | "Nobody is waiting for an answer."
  offered   | "Offered"   | "Expires (Nepal time)" | "There are no open offers."
  connected | "Connected" | "Added"                | "Nothing is connected yet."
  closed    | "Closed"    | "Applied"              | "No request has been closed."
}

table tray_of(status: Status) -> Tray {
  :waiting      => :waiting
  :offered(_)   => :offered
  :connected(_) => :connected
  :closed(_)    => :closed
}

// These are the look's names for a badge's colors.
pub type Tone = muted | success | warning | danger

// `standing` is how much of a waiting request fits, or else its status. Only a change has
// `old_power` and `old_hours`.
pub data Row {
  id: Text,
  title: Text,
  old_power: Text,
  old_hours: Text,
  applicant: Text,
  address: Text,
  pole: Text,
  watts: Int,
  hours: Text,
  standing: Text,
  tone: Tone,
  date: Moment,
}

pub Row is fields.Fields

view DeskScreen(edit tray: Tray = :waiting) at "/desk" in Shell {
  live all = await Server.requests.everyones()
  live line = await Server.supply.stretches()
  live accounts = await Server.addresses.of_applicants()
  live rows =
    @all.filter(it => tray_of(it.case.status) == @tray).map(it => row_of(it, @line, @accounts))

  <title>"Desk"</title>
  <header>
    <hgroup>
      <h1>"Connection desk"</h1><p>"Open a request to chart it and make an offer."</p>
    </hgroup>
    <a class="button" href="/desk/record"><Icon name={icons.cable}/>"Record a connection"</a>
  </header>
  <tabs.Tabs
    id="trays"
    aria-label="Requests"
    items={Tray.all}
    selected={@tray}
    on.select={@tray = value}
  >
    view label(it) {
      "{it.label} ({@all.count(listed => tray_of(listed.case.status) == it)})"
    }
  </tabs.Tabs>
  <tabs.Panel id="trays"><RequestTable key={@tray} tray={@tray} rows={@rows}/></tabs.Panel>
}

view RequestTable(tray: Tray, rows: List<Row>) {
  live columns = columns_of(tray)
  live table = data_table.table(
    rows,
    row => row.id,
    @columns,
    default_sort: if tray is :waiting | :offered { "date" } else { "-date" },
  )

  <DataTable table={@table} label={tray.label} empty={tray.empty}>
    view cell(row, field) {
      match field {
        "title" => <div>
          <a class="row-link" href="/desk/requests/{row.id}">{row.title}</a>
          if not row.old_power.is_empty() {
            <small class="changed-from">
              <span class="badge hue-1">"Change"</span>
              " from {row.old_power}, "
              <Spans text={row.old_hours}/>
            </small>
          }
        </div>
        "hours" => <Spans text={row.hours}/>
        "watts" => "{watts_text(row.watts)}"
        "standing" => <span class="badge {row.tone.name}">{row.standing}</span>
        "date" if tray is :offered => "{locale.moment_date(row.date, zone: nepal_zone)}"
        "date" => "{locale.moment_date(row.date)}"
        else => "{@table.cell_text(row, field)}"
      }
    }
  </DataTable>
}

fn columns_of(tray: Tray) -> List<Column> {
  var columns: List<Column> = [
    data_table.column("title", "For", cell_class: "wrap"),
    data_table.column("applicant", "Applicant"),
    data_table.column("address", "Account", cell_class: "account-address"),
    data_table.column("pole", "Pole", filter: true),
    data_table.column("watts", "Power"),
    data_table.column("hours", "Hours", sortable: false, cell_class: "wrap"),
  ]

  if tray is :waiting {
    columns.push(data_table.column("standing", "Fits", sortable: false))
  }

  if tray is :closed {
    columns.push(data_table.column("standing", "Outcome", filter: true))
  }

  columns.push(data_table.column("date", tray.date_label))
  columns
}

fn row_of(listed: Listed, line: [Stretch], accounts: Map<Text, Text>) -> Row {
  (asked, status) = (listed.case.application, listed.case.status)
  (standing, tone) = if status is :waiting {
    fit_of(asked, line, shown_footprint(line, copy listed.earlier?.terms))
  } else {
    (Text(status_label(status)), Tone.muted)
  }

  replaces = replaces_unless_accepted(listed)
  Row {
    id: listed.case.id,
    title: asked.title,
    old_power: replaces.map(it => "{watts_text(it.terms.watts)} at {it.pole_name}") else "",
    old_hours: replaces.map(it => hours_text(it.terms.hours)) else "",
    applicant: listed.applicant else "—",
    address: accounts.get(listed.case.id) else "—",
    pole: listed.pole_name,
    watts: asked.watts,
    hours: hours_text(listed.hours),
    standing,
    tone,
    date: if status is :offered(offer) { offer.expires } else { listed.made },
  }
}

fn fit_of(asked: Application, line: [Stretch], replaces: Footprint) -> (Text, Tone) {
  count =
    fitting_hours(path_to(line, asked.pole), asked.watts, asked.hours, replaces: replaces).size
  if count == asked.hours.size { return ("Every hour", :success) }
  if count == 0 { return ("No hours", :danger) }
  ("{count} of {asked.hours.size} hours", :warning)
}
