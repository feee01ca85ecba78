// The ways in which a request is saved. Each adds an entry to its history.
part of state

pub fn State.add_request(edit self, edit tx: Tx, id: Str, take added: Request, deed: Deed) {
  @add_to_history(edit tx, id, added, deed, "")
  @requests.insert(id, added)
  proof valid.saving_a_request(old self, @requests, id)
}

pub fn State.save_request(
  edit self,
  edit tx: Tx,
  id: Str,
  take edited: Request,
  deed: Deed,
  message: Message = "",
) {
  @add_to_history(edit tx, id, edited, deed, message)
  @requests.put(id, edited)
  proof valid.saving_a_request(old self, @requests, id)
}

// Saves an offer, which counts as load, or refuses if there's no room for it.
pub fn State.hold_power(
  edit self,
  edit tx: Tx,
  id: Str,
  holder: Request,
  deed: Deed,
  message: Message = "",
) {
  whole = @line()
  room.hold(edit @requests, whole, id, holder)
  proof valid.holding_power(old @requests, @requests, whole, @poles)
  proof valid.offering(old @requests, @requests, id, @poles, @output)
  @add_to_history(edit tx, id, holder, deed, message)

  // These carry what `hold` claims over to the rule in `State.rules`.
  prove identical(@line(), whole)
  prove room.carries(@requests, @line(), holder)
}

// Connects an offer that has been accepted. If it's a change, its connection is closed in the same
// step, so the old and the new are never both connected.
pub fn State.connect(edit self, edit tx: Tx, id: Str, saved: Request, offer: Offer) {
  proved require identical(@requests.row(id), some(saved)) and saved.status == :offered(offer)

  if saved.replaces is some(replaces) {
    was = @requests.get(replaces.id) else panic("a request is never removed")

    // `valid.are_paired` rules this out. But the rules in `State.rules` are proved of any rows,
    // valid or not, so they and `valid.accepting_an_offer` need the check.
    if was.connection(replaces.id) != replaces or was.applicant_id != saved.applicant_id {
      panic("an open change has the terms of its holder's connection")
    }

    @close_request(edit tx, replaces.id, was, :replaced(id))
  }

  spec between = @requests
  @save_request(edit tx, id, Request { ..saved, status: :connected(offer.hours) }, :accepted)
  proof valid.accepting_an_offer(old self, between, @requests, id)
}

pub fn State.close_request(
  edit self,
  edit tx: Tx,
  id: Str,
  saved: Request,
  ending: Ending,
  message: Message = "",
) {
  @save_request(edit tx, id, Request { ..saved, status: :closed(ending) }, :closed, message)
}

fn State.add_to_history(
  edit self,
  edit tx: Tx,
  id: Str,
  saved: Request,
  deed: Deed,
  message: Message,
) {
  event = Event { at: tx.now, by_id: tx.user_id, deed, status: saved.status, message }
  @history.insert((id, tx.new_id()), Private(saved.owner(), event))
}
