fn part(unit_cents: Price, quantity: Quantity = 1) -> Line {
  Line { kind: :part, description: "Chain", quantity, unit_cents }
}

test "the estimate follows each change to the lines" {
  var repair = Repair {}
  repair.apply(:add_line(part(250, quantity: 2)))
  repair.apply(:add_line(part(1)))
  expect repair.ticket.estimate_cents == 501

  ids = repair.lines.keys()
  repair.apply(:replace_line(ids[0], part(700)))
  expect repair.ticket.estimate_cents == 701
  repair.apply(:remove_line(ids[1]))
  expect repair.ticket.estimate_cents == 700
  expect repair.apply(:remove_line(ids[1])) fails :no_such_line
  expect repair.apply(:replace_line(ids[1], part(1))) fails :no_such_line
}

test "a ticket has room for 200 lines" {
  var repair = Repair {}
  for _ in 0..200 { repair.apply(:add_line(part(1))) }
  expect repair.apply(:add_line(part(1))) fails :too_many_lines
}

test "an estimate that's out of range is refused" {
  var repair = Repair {}
  repair.apply(:add_line(part(100_000_000, quantity: 10_000)))
  expect repair.apply(:add_line(part(1))) fails :estimate_too_large
}
