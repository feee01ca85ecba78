// Tells an operator whose account is behind a name, since anyone can take any name, and whether
// that account is disabled.
import server/backend { Staff, User }
import ./access
import ./offering
import ./state { database }

// By a request's id. A connection that's in nobody's name is left out.
export query of_applicants(staff: Staff) -> Map<Text, Text> {
  var addresses = Map<Text, Text>()
  for (id, saved) in access.all_requests(database.state(), staff) {
    if address_of(saved.owner()) is some(address) { addresses[id] = address }
  }

  addresses
}

export query of_applicant(staff: Staff, id: Text) -> Text? {
  address_of(access.visible_request(database.state(), User.of_staff(staff), id).owner())
}

// One for each entry in a request's history, in order. It's none if nobody took that step.
export query in_history(staff: Staff, id: Text) -> List<Text?> {
  access.history(database.state(), User.of_staff(staff), id).map(event => address_of(event.by_id))
}

export query is_applicant_disabled(staff: Staff, id: Text) -> Bool {
  saved = access.visible_request(database.state(), User.of_staff(staff), id)
  offering.is_applicant_disabled(database.members(), saved)
}

fn address_of(user_id: Str) -> Text? {
  member = try database.members().get(user_id)
  if member.disabled { "{member.name} (disabled)" } else { member.name }
}
