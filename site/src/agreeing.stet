// Asks an operator about the overloads for which the server has just refused a save.
//
// The form's handler then sends it again, with what was agreed. That can't be done from here, since
// after a lost reply and a reload, the page only knows that a form was saved if its own handler
// gave `form` to the mutation.
import calls { CallError }
import ../../share/overloads { not_agreed }

// Returns what was agreed to, or none if the operator went back. Any other refusal is passed on.
// If the overloads have gone meanwhile, there's nothing to ask.
pub fn ask<T: Owned>(
  refusal: CallError,
  find_overloads: fn() -> List<T> fails CallError,
  confirm: fn([T]) -> Bool,
) -> List<T>? {
  if refusal.code != not_agreed { fail copy refusal }
  overloads = await find_overloads()
  if overloads.is_empty() or await confirm(overloads) { overloads } else { none }
}
