// The turbine and its poles.
import ../../share/watts { watts_text }
import ../../src/supply
import ./layout { Shell }

view LineScreen() at "/line" in Shell {
  live stretches = await Server.supply.stretches()

  <title>"The line"</title>
  <h1>"The line"</h1>
  <ul class="list">
    for stretch in @stretches { <li>"{stretch.name}: {watts_text(stretch.limit)}"</li> }
  </ul>
}
