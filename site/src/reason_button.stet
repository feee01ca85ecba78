// A button for bad news, which first asks the operator why.
import widgets/dialog { Dialog }
import ../../src/offers { Reason }

pub data Answer { reason: Reason }

pub view ReasonButton(label: Str, question: Str, on.confirm: Answer) {
  var is_asking = false

  <button type="button" class="end" on.click={@is_asking = true}>"{label}…"</button>
  if @is_asking {
    <Dialog aria-label={question} on.close={@is_asking = false}>
      <form on.submit={await on.confirm(form)}>
        <h2>{question}</h2>
        <div><label>"Reason" <textarea name="reason" required autofocus></textarea></label></div>
        <p class="muted">"This goes in the history, where the applicant can read it."</p>
        <footer>
          <button class="danger">{label}</button>
          <button type="button" on.click={@is_asking = false}>"Go back"</button>
        </footer>
      </form>
    </Dialog>
  }
}
