// Lemmas that show that each kind of change keeps the saved data valid.
part of valid

pub proof fn one_line_is_joined_up(whole: Line, poles: Poles) {
  require has_poles(whole, poles)
  claim is_joined_up(poles) == whole.is_joined_up()

  prove every other: Line {
    if has_poles(other, poles) and whole.is_joined_up() { other.is_joined_up() }
  } by {
    line.same_poles_have_same_routes(whole, other)
  }
}

pub proof fn saving_a_pole(whole: Line, before: Poles, after: Poles, id: Int, fed_from: Int) {
  require has_poles(whole, before) and after.differs_only_at(before, id)
  require after.row(id)?.fed_from == fed_from
  require not whole.route(fed_from).is_empty() and not whole.route(fed_from).has(id)
  claim if is_joined_up(before) { is_joined_up(after) }

  one_line_is_joined_up(whole, before)
  prove every other: Line {
    if has_poles(other, after) and whole.is_joined_up() { other.is_joined_up() }
  } by {
    line.stays_joined_up(whole, other, id, fed_from)
  }
}

pub proof fn removing_a_pole(whole: Line, before: Poles, after: Poles, id: Int) {
  require has_poles(whole, before) and after.differs_only_at(before, id) and after.row(id) is none
  require every _, pole in whole.poles { pole.fed_from != id }
  claim if is_joined_up(before) { is_joined_up(after) }

  one_line_is_joined_up(whole, before)
  prove every other: Line {
    if has_poles(other, after) and whole.is_joined_up() { other.is_joined_up() }
  } by {
    line.removing_an_end_keeps_routes(whole, other, id)
  }
}

pub proof fn same_poles(before: Poles, after: Poles) {
  claim if every id: Int { before.row(id) == after.row(id) } {
    is_joined_up(before) == is_joined_up(after)
  }
}
