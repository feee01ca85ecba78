// The turbine and its poles as a tree, beside the load on the one that's chosen.
import calls
import icons { Icon }
import extra/tree_view
import extra/viewers/trees
import widgets/dialog
import ../../share/stretches { Stretch, path_to, turbine }
import ../../src/account
import ../../src/poles
import ../../src/supply
import ./layout { Shell }
import ./line_forms { EditPoleDialog, NewPoleDialog, OutputDialog, wiring_of }
import ./load_chart { LoadChart }
import ./overview_screen { Figures }

view LineScreen(edit pole: Int = turbine) at "/line" in Shell {
  live line = await Server.supply.stretches()
  live is_operator = await Server.account.is_operator()
  live chosen = @line.first_where(stretch => stretch.id == @pole) else @line[0]

  <title>"The line"</title>
  <header>
    <hgroup><h1>"The line"</h1><p>"Each pole, and how full its wire is at its busiest."</p></hgroup>
  </header>
  <div class="line">
    <PoleTree line={@line} chosen={@chosen.id} on.choose={@pole = value}/>
    <article class="stack">
      <header class="row">
        <hgroup><h2>{@chosen.name}</h2><p class="muted">{way_to(@line, @chosen)}</p></hgroup>
        if @is_operator {
          <Tools key={@chosen.id} line={@line} stretch={@chosen} on.choose={@pole = value}/>
        }
      </header>
      <Figures stretch={@chosen}/>
      <LoadChart stretch={@chosen}/>
    </article>
  </div>
}

fn way_to(line: [Stretch], stretch: Stretch) -> Text {
  if stretch.is_turbine() { return "Feeds {(line.size - 1).with_noun("pole", "poles")}" }
  names = path_to(line, stretch.id).map(it => it.name)
  if names.size <= 5 { return names.join(" → ") }
  "Turbine → {names.size - 3} poles → {names[names.size - 2..].join(" → ")}"
}

view PoleTree(line: [Stretch], chosen: Int, on.choose: Int) {
  // Keeping the folded branches, and not the open ones, lets a new branch start out open.
  var folded = List<Text>()
  live ids = line.map(stretch => "{stretch.id}")
  live outline =
    trees.from_records(line, tree_item, stretch => stretch.fed_from().map(id => "{id}"))
  live tree = tree_view.tree(
    @outline,
    selected: "{chosen}",
    open: @ids.filter(id => not @folded.has(id)),
    selects_branches: true,
    on.select: on.choose(value.to_int() else turbine),
    on.open: @folded = @ids.filter(id => not value.has(id)),
  )

  // A line can be dozens of poles long, so the indent shrinks to leave room for the names.
  live indent = min(16.0, 112.0 / F64(line.map(stretch => stretch.route.size).max() else 1))

  <tree_view.Rows tree={@tree} label="Poles" class="poles" style.--pole-indent="{@indent}px"/>
}

fn tree_item(stretch: Stretch) -> trees.Item {
  trees.Item {
    id: "{stretch.id}",
    label: stretch.name,
    detail: "{stretch.percent_used(stretch.busiest_hour())}%",
  }
}

type OpenForm = adding | editing

view Tools(line: [Stretch], stretch: Stretch, on.choose: Int) {
  var open_form: OpenForm? = none

  <div class="row end">
    if stretch.is_turbine() {
      <button on.click={@open_form = :editing}>"Set output"</button>
    } else {
      <RemoveButton stretch={stretch}/>
      <button on.click={@open_form = :editing}>"Edit"</button>
    }
    <button class="primary" on.click={@open_form = :adding}>
      <Icon name={icons.plus}/>"Add a pole"
    </button>
  </div>
  match @open_form {
    some(:adding) => <NewPoleDialog
      feed={stretch}
      on.add={on.choose(value)}
      on.close={@open_form = none}
    />
    some(:editing) if stretch.is_turbine() => <OutputDialog
      source={stretch}
      on.close={@open_form = none}
    />
    some(:editing) => <EditPoleDialog line={line} pole={stretch} on.close={@open_form = none}/>
    none => {}
  }
}

view RemoveButton(stretch: Stretch) {
  live decision = calls.deciding_on(wiring_of(stretch))

  <button
    class="ghost"
    on.click={
      if await dialog.confirm(
        "Remove {stretch.name}?",
        accept: "Remove pole",
        is_destructive: true,
      ) {
        await Server.poles.remove(stretch.id, @decision.seen)
      }
    }
  >
    "Remove"
  </button>
}
