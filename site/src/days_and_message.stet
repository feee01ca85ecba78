// The two fields that any offer has: how long it's open for, and a message to its applicant.

// Its form reads them by their names. Only one that keeps its own copy needs the rest.
pub view DaysAndMessage(
  choices: [Int],
  days: Int = 7,
  message: Str = "",
  on.days: Int,
  on.message: Text,
) {
  <div class="days-and-message">
    <label>
      "Open for"
      <select name="days" value={days} on.change={on.days(value)}>
        for choice in choices {
          <option value={choice}>{choice.with_noun("day", "days")}</option>
        }
      </select>
    </label>
    <div>
      <label>
        "Message (optional)"
        <input name="message" autocomplete="off" value={message} on.input={on.message(value)}/>
      </label>
    </div>
  </div>
}
