// The first screen: how much of the turbine is in use, and what needs someone's attention.
import icons { Icon }
import ../../share/stretches { Stretch }
import ../../share/watts { watts_text }
import ../../src/account
import ../../src/requests
import ../../src/supply
import ./labels { ApplyLink, HoursText }
import ./layout { Shell }
import ./line_map { LineMap }
import ./load_chart { LoadChart }
import ./prompts { FirstSteps, OpenOffers, WaitingRequests }

view OverviewScreen() at "/" in Shell {
  live line = await Server.supply.stretches()
  live mine = await Server.requests.mine()
  live to_answer = await Server.requests.to_answer()
  live is_operator = await Server.account.is_operator()

  <title>"Overview"</title>
  <header>
    <hgroup>
      <h1>"Village power"</h1><p>"What the turbine gives, and how much of it is promised."</p>
    </hgroup>
    <ApplyLink/>
  </header>
  if @is_operator { <FirstSteps line={@line}/> }
  <OpenOffers mine={@mine}/>
  <WaitingRequests count={@to_answer}/>
  <Overloads line={@line}/>
  <Figures stretch={@line[0]}/>
  <section>
    <h2>"The turbine, hour by hour"</h2>
    if @line[0].limit == 0 and @line[0].load.max() == 0 {
      <p class="empty">"The chart appears once the operator has entered the turbine's output."</p>
    } else {
      <LoadChart stretch={@line[0]}/>
    }
  </section>
  if @line.size > 1 {
    <section>
      <h2>"The wires"</h2>
      <LineMap line={@line}/>
    </section>
  }
}

view Overloads(line: [Stretch]) {
  for stretch in line if not stretch.overloaded_hours().is_empty() {
    <p class="alert danger">
      <Icon name={icons.triangle_alert}/>
      <span>
        "More is connected than {stretch.phrase()} can carry: "
        <HoursText hours={stretch.overloaded_hours()}/>
        ". Nothing more can be offered through it in those hours."
      </span>
    </p>
  }
}

pub view Figures(stretch: Stretch) {
  live peak = stretch.busiest_hour()
  live spare = stretch.spare(@peak)

  <dl class="stats">
    <div>
      <dt>
        if stretch.is_turbine() { "Turbine output" } else { "Wire limit" }
      </dt>
      <dd>{watts_text(stretch.limit)}</dd>
    </div>
    <div>
      <dt>"Busiest hour"</dt>
      <dd>{watts_text(stretch.load[@peak])}</dd>
      if stretch.load[@peak] > 0 { <dd><HoursText hours={[@peak]}/></dd> }
    </div>
    <div>
      <dt>"Spare all day"</dt>
      <dd>{watts_text(max(0, @spare))}</dd>
      if @spare < 0 {
        <dd class="danger">"{watts_text(-@spare)} over"</dd>
      } else {
        <dd>
          if stretch.is_turbine() { "Wires may allow less" } else { "On this wire alone" }
        </dd>
      }
    </div>
    <div>
      <dt>"Held for offers"</dt>
      <dd>{watts_text(stretch.offered.max() else 0)}</dd>
      <dd>"At most, in any hour"</dd>
    </div>
  </dl>
}
