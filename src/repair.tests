fn part(unit_cents: Price, quantity: Quantity = 1) -> Line {
  Line { kind: :part, description: "Chain", quantity, unit_cents }
}

fn Repair.work(edit self, work: Work) { _ = @apply(:work(work), Moment.epoch()) }

fn Repair.answer(edit self, answer: Answer, now: Moment = Moment.epoch()) {
  _ = @apply(:answer("ann@example.com", answer), now)
}

fn quoted_at(cents: Price) -> Repair {
  var repair = Repair { ticket: Ticket { email: "ann@example.com", storage_cents_per_day: 10 } }
  repair.work(:add_line(part(cents)))
  repair.work(:quote)
  repair
}

fn started_at(cents: Price) -> Repair {
  var repair = quoted_at(cents)
  repair.answer(:approve(cents))
  repair.work(:start)
  repair
}

test "the estimate follows each change to the lines" {
  var repair = Repair {}
  repair.work(:add_line(part(250, quantity: 2)))
  repair.work(:add_line(part(1)))
  expect repair.ticket.estimate_cents == 501

  ids = repair.lines.keys()
  repair.work(:replace_line(ids[0], part(700)))
  expect repair.ticket.estimate_cents == 701
  repair.work(:remove_line(ids[1]))
  expect repair.ticket.estimate_cents == 700
  expect repair.work(:remove_line(ids[1])) fails :no_such_line
  expect repair.work(:replace_line(ids[1], part(1))) fails :no_such_line
}

test "a ticket has room for 200 lines" {
  var repair = Repair {}
  for _ in 0..200 { repair.work(:add_line(part(1))) }
  expect repair.work(:add_line(part(1))) fails :too_many_lines
}

test "an estimate that's out of range is refused" {
  var repair = Repair {}
  repair.work(:add_line(part(100_000_000, quantity: 10_000)))
  expect repair.work(:add_line(part(1))) fails :estimate_too_large
}

test "work goes on at 110 percent, and stops a cent above it" {
  (approved, most) = each((10_000, 11_000), (999, 1_098), (10, 11), (9, 9), (0, 0))
  var repair = started_at(approved)
  repair.work(:add_line(part(most - approved)))
  expect repair.ticket.status == :in_progress
  repair.work(:add_line(part(1)))
  expect repair.ticket.status == :paused
  expect repair.work(each(:start, :finish, :quote)) fails :wrong_status(:paused)
}

test "no work starts before the first approval, even if it's free" {
  var repair = quoted_at(0)
  expect repair.work(:start) fails :wrong_status(:quoted)
}

test "a pause outlasts a fall in price, and the limit then follows the lower approval" {
  var repair = started_at(1_000)
  id = repair.lines.keys()[0]
  repair.work(:replace_line(id, part(2_000)))
  repair.work(:replace_line(id, part(500)))
  expect repair.ticket.status == :paused

  repair.answer(:approve(500))
  repair.work(:replace_line(id, part(551)))
  expect repair.ticket.status == :paused
}

test "storage doesn't run before the first approval, or after the ticket is closed" {
  var repair = quoted_at(1_000)
  repair.work(:wait_for_parts)
  expect repair.ticket.next_storage_at is none
  repair.answer(:approve(1_000))
  expect repair.ticket.next_storage_at == Moment.epoch() + 24h
  repair.work(:cancel)
  expect repair.ticket.next_storage_at is none and not repair.ticket.is_waiting_for_parts
}

test "free storage adds no line" {
  var repair = started_at(1_000)
  repair.ticket.storage_cents_per_day = 0
  repair.work(:wait_for_parts)
  expect repair.apply(:add_storage_day, Moment.epoch() + 48h) fails :storage_not_due
}

test "other work doesn't put off a storage day, and a full ticket still gets it" {
  var repair = started_at(1_000)
  repair.work(:wait_for_parts)
  for _ in 1..200 {
    _ = repair.apply(:work(:add_line(part(0))), Moment.epoch() + 1h)
  }

  _ = repair.apply(:work(:wait_for_parts), Moment.epoch() + 2h)
  expect repair.apply(:add_storage_day, Moment.epoch() + 24h - 1ms) fails :storage_not_due
  _ = repair.apply(:add_storage_day, Moment.epoch() + 24h)
  expect repair.ticket.estimate_cents == 1_010 and repair.lines.size == 201
}

test "the storage that's due stops at a pause, and at the largest estimate" {
  (price, quantity, time, due) = each(
    (1_000, 1, 24h - 1ms, 0),
    (1_000, 1, 24h, 10),
    (1_000, 1, 24h * 30, 110),
    (99_999_999, 10_000, 24h * 2_000, 10_000),
  )

  var repair = quoted_at(0)
  repair.work(:add_line(part(price, quantity)))
  repair.answer(:approve(price * quantity))
  repair.work(:wait_for_parts)
  expect storage_due_cents(repair.ticket, repair.lines, Moment.epoch() + time) == due
}

test "storage days that are due don't make an approved ticket take an answer to its total" {
  var repair = started_at(1_000)
  repair.work(:wait_for_parts)

  // Eleven days would pause it at this total.
  answer = each(Answer.approve(1_110), :decline(1_110))
  expect repair.answer(answer, Moment.epoch() + 24h * 11) fails :wrong_status(:approved)
}

test "changing an address back doesn't restart the work" {
  var repair = started_at(1_000)
  repair.work(:correct_email("bo@example.com", "max"))
  expect repair.ticket.approved_cents is none
  repair.work(:correct_email("ann@example.com", "max"))
  expect repair.ticket.approved_cents == 1_000
  expect repair.work(:start) fails :wrong_status(:quoted)
}

fn terms(lines: List<Line>, replaces: [Int] = []) -> Terms {
  Terms { reason: "Worn", lines, replaces: Set.of(replaces) }
}

test "a ticket takes 50 offers, counting those that have ended" {
  var repair = quoted_at(1_000)
  id = repair.lines.keys()[0]
  for _ in 0..50 { repair.work(:make_offer(terms([part(1)], replaces: [id]))) }
  repair.work(:remove_line(id))
  expect repair.offers.all((_, offer) => offer.status is :lapsed)
  expect repair.work(:make_offer(terms([part(1)]))) fails :too_many_offers
}

test "an offer is only made if its result would fit" {
  var repair = quoted_at(1)
  for _ in 1..200 { repair.work(:add_line(part(0))) }
  id = repair.lines.keys()[0]
  most = part(100_000_000, quantity: 10_000)
  expect repair.work(:make_offer(terms([part(1)]))) fails :too_many_lines
  expect repair.work(:make_offer(terms([part(1), part(1)], replaces: [id]))) fails :too_many_lines
  expect repair.work(:make_offer(terms([most], replaces: [
    repair.lines.keys()[1],
  ]))) fails :estimate_too_large
  repair.work(:make_offer(terms([most], replaces: [id])))
}
