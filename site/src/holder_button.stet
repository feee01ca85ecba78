// Where an operator puts a recorded connection in someone's name.
import calls
import text_search
import widgets/combobox { Option, SearchableSelect }
import widgets/dialog { Dialog }
import ../../src/connections
import ../../src/people
import ../../src/requests { Case }

pub view HolderButton(case: Case) {
  var is_asking = false

  <button type="button" on.click={@is_asking = true}>"Put in someone's name…"</button>
  if @is_asking {
    <HolderDialog case={case} on.close={@is_asking = false}/>
  }
}

view HolderDialog(case: Case, on.close) {
  var search = ""
  live decision = calls.deciding_on(case)
  live everyone = Server.people.list()

  // Names needn't differ, so each has its address.
  live options = @everyone.map(
    people => people
      .filter(person => not person.is_disabled)
      .map(person => Option { value: person.id, label: "{person.name} ({person.email})" })
      .filter(option => text_search.contains(option.label, @search))
      .sorted_by(option => option.label.lower_ascii())
  )

  <Dialog aria-label="Put in someone's name" on.close={on.close()}>
    <form on.submit={await Server.connections.assign(@decision.seen, form)}>
      <h2>"Put this connection in someone's name"</h2>
      <p class="alert warning">
        "This person will see its phone number, note and history, and can ask to change it. It can't then be given to anyone else."
      </p>
      <div>
        <label>
          "Name or email address"
          <SearchableSelect
            name="holder_id"
            options={@options}
            no_options="No account matches."
            on.search={@search = value}
            required
          />
        </label>
      </div>
      <footer>
        <button class="primary">"Put in their name"</button>
        <button type="button" on.click={on.close()}>"Go back"</button>
      </footer>
    </form>
  </Dialog>
}
