// A villager's own requests and connections.
import locale
import ../../share/status { Status }
import ../../src/requests { Listed }
import ./change_parts { ChangeBadge, ReplacedTerms, replaces_unless_accepted }
import ./labels { ApplyLink, PurposeIcon, StatusBadge, TermsText }
import ./layout { Shell }

view MyRequestsScreen() at "/requests" in Shell {
  live mine = await Server.requests.mine()

  <title>"My requests"</title>
  <header><h1>"My requests"</h1><ApplyLink/></header>
  if @mine.is_empty() {
    <p class="empty">"You haven't applied for power yet."</p>
  }
  <ul class="requests">
    for listed in @mine.sorted_by(it => urgency(it.case.status)) key listed.case.id {
      <li><RequestCard listed={listed}/></li>
    }
  </ul>
}

table urgency(status: Status) -> Int {
  :offered(_)   => 0
  :waiting      => 1
  :connected(_) => 2
  :closed(_)    => 3
}

view RequestCard(listed: Listed) {
  live case = listed.case

  <a class="card" href="/requests/{@case.id}" aria-label={@case.application.title}>
    <span class="symbol"><PurposeIcon purpose={@case.application.purpose}/></span>
    <span class="words">
      <strong>{@case.application.title}</strong>
      <span><TermsText listed={listed}/></span>
      <small class="muted">
        "{listed.pole_name}, {if listed.is_recorded { "recorded" } else { "applied" }} {locale.moment_date(listed.made)}"
      </small>
      if replaces_unless_accepted(listed) is some(replaces) {
        <small class="changed-from">
          <ChangeBadge listed={listed}/>" from "<ReplacedTerms replaces={replaces}/>
        </small>
      }
    </span>
    <StatusBadge status={@case.status}/>
  </a>
}
