// Extra work that a customer can take or leave. The claims about it are in claims.stet.
part of repair

const max_offers = 50

pub type OfferStatus = open | accepted | rejected | withdrawn | lapsed
pub OfferStatus is Json, Row

// What an offer proposes, which is never edited. `replaces` has the ids of the lines that would go.
pub data Terms { reason: Text, lines: List<Line>, replaces: Set<Int> }
pub Terms is Json

pub data Offer { terms: json.AsText<Terms>, status: OfferStatus }
pub Offer is Row

// ## What the claims expect of an offer

// The lines offered, less the lines replaced.
spec fn Terms.rise(self, lines: Map<Int, Line>) -> Int {
  @lines.sum(line => line.quantity * line.unit_cents)
    - @replaces.keys().sum(id => cents_of(lines, id))
}

spec fn sum_of(lines: Map<Int, Line>) -> Int {
  maps.sum(lines, line => line.quantity * line.unit_cents)
}

spec fn cents_of(lines: Map<Int, Line>, id: Int) -> Int {
  if lines.get(id) is some(line) { line.quantity * line.unit_cents } else { 0 }
}

spec fn copies(lines: Map<Int, Line>, like: Line) -> Int { maps.count(lines, line => line == like) }

// How many more lines just like this one a ticket would have.
spec fn Terms.more_copies(self, lines: Map<Int, Line>, like: Line) -> Int {
  @lines.count(line => line == like) - @replaces.keys().count(id => lines.get(id) == like)
}

spec fn Repair.has_room_for_all(self, terms: Terms) -> Bool {
  maps.count(@lines, line => line.kind is not :storage) - terms.replaces.size + terms.lines.size
      <= 200
    and @has_room_for(terms.rise(@lines))
}

// The terms of the offer that this action asks to accept, if any.
spec fn Repair.terms_to_accept(self, action: Action) -> Terms? {
  if action is :answer(_, :accept_offer(id, _)) { @offers.get(id)?.terms.value } else { none }
}

spec fn Repair.allows_answer_to_offer(self, email: Str, id: Int, now: Moment) -> Bool {
  email == @ticket.email
    and @offers.get(id) is some(offer)
    and offer.status is :open
    and not @owes_storage(now)
}

// What becomes of an offer that was open, given the action and the repair that it left.
spec fn Repair.offer_status_after(self, action: Action, id: Int, terms: Terms) -> OfferStatus {
  match action {
    :answer(_, :accept_offer(named, _)) if named == id => :accepted
    :answer(_, :reject_offer(named)) if named == id => :rejected
    :work(:withdraw_offer(named)) if named == id => :withdrawn
    :work(:replace_line(edited, _)) if terms.replaces.has(edited) => :lapsed
    _ if @ticket.status is :finished | :declined | :canceled => :lapsed
    else => if terms.replaces.all(replaced => @lines.has(replaced)) { :open } else { :lapsed }
  }
}

// ## Making and ending an offer

fn Terms.apply_to(self, edit lines: Map<Int, Line>) {
  spec was = old lines
  spec fits = @replaces.all(id => was.has(id))

  claim every id: Int {
    if @replaces.has(id) { not lines.has(id) }
  }

  claim every id: Int {
    if (was.has(id) or id == storage_id) and not @replaces.has(id) { lines.get(id) == was.get(id) }
  }

  claim every id: Int {
    if not was.has(id) and lines.get(id) is some(added) { @lines.has(added) }
  }

  claim if fits { lines.size == was.size + @lines.size - @replaces.size }
  claim if fits { sum_of(lines) == sum_of(was) + @rise(was) }
  claim every like: Line {
    if fits {
      copies(lines, like) == copies(was, like) + @more_copies(was, like)
    }
  }

  for at, line in @lines {
    invariant lines.size == was.size + at
    invariant sum_of(lines)
      == sum_of(was) + @lines[..at].sum(added => added.quantity * added.unit_cents)
    invariant every id: Int {
      if was.has(id) or id == storage_id { lines.get(id) == was.get(id) }
    }

    invariant every like: Line {
      copies(lines, like) == copies(was, like) + @lines[..at].count(added => added == like)
    }

    add_line(edit lines, line)
  }

  spec grown = lines
  ids = @replaces.keys()
  for at, id in ids {
    invariant every other: Int {
      lines.get(other) == if ids[..at].has(other) { none } else { grown.get(other) }
    }

    invariant if fits { lines.size == grown.size - at }
    invariant if fits {
      sum_of(lines) == sum_of(grown) - ids[..at].sum(gone => cents_of(was, gone))
    }

    invariant every like: Line {
      if fits {
        copies(lines, like) == copies(grown, like) - ids[..at].count(gone => was.get(gone) == like)
      }
    }

    _ = lines.swap_remove(id)
  }
}

// The estimate that a ticket with these lines would have if the offer were accepted.
pub fn Terms.total_with(self, lines: Map<Int, Line>) -> Int {
  claim if @replaces.all(id => lines.has(id)) { result == sum_of(lines) + @rise(lines) }

  var changed = copy lines
  @apply_to(edit changed)
  Int(maps.sum(changed, line => line.cents()))
}

fn Repair.make_offer(edit self, terms: Terms) {
  if @ticket.status is :draft { fail Refusal.wrong_status(@ticket.status) }
  if terms.lines.any(line => line.kind is :storage) or terms.replaces.has(storage_id) {
    fail Refusal.storage_is_automatic
  }

  if not terms.replaces.all(id => @lines.has(id)) { fail Refusal.no_such_line }
  if @offers.size >= max_offers { fail Refusal.too_many_offers }
  _ = @checked_total(terms)
  maps.add(edit @offers, Offer { terms: json.AsText(terms), status: :open })
}

// The estimate if the offer were accepted. It fails if the result would pass a limit.
fn Repair.checked_total(self, terms: Terms) -> Total {
  kept = maps.count(@lines, line => line.kind is not :storage) - terms.replaces.size
  if kept + terms.lines.size > max_lines { fail Refusal.too_many_lines }
  Total.of(terms.total_with(@lines)) else fail Refusal.estimate_too_large
}

fn Repair.accept_offer(edit self, id: Int, shown_cents: Int) {
  @end_offer(id, :accepted)
  terms = @offers[id].terms.value
  if shown_cents != terms.total_with(@lines) { fail Refusal.total_changed }

  @ticket.estimate_cents = @checked_total(terms)
  terms.apply_to(edit @lines)
}

fn Repair.end_offer(edit self, id: Int, status: OfferStatus) {
  edit offer = @offers.get(id) else fail Refusal.no_such_offer
  if offer.status is not :open or @ticket.status.is_closed { fail Refusal.offer_closed }
  offer.status = status
}

// Ends each open offer whose ticket has closed, or that replaces a line which was edited or is
// gone. An edit has to be named, since it counts even if it left the line as it was.
fn Repair.lapse_offers(edit self, edited_id: Int?) {
  spec was = old self

  claim identical(self, Repair { ..was, offers: @offers })
  claim @offers.size == was.offers.size
  claim every id: Int { @offers.has(id) == was.offers.has(id) }
  claim every id: Int {
    if was.offers.get(id) is some(before) {
      spec is_stale =
        before.terms.value.replaces.any(named => named == edited_id or not was.lines.has(named))
      spec lapses = before.status is :open and (was.ticket.status.is_closed or is_stale)
      @offers.get(id) is some(after)
        and identical(after.terms, before.terms)
        and after.status == if lapses { :lapsed } else { before.status }
    }
  }

  for _, edit offer in @offers {
    is_stale = offer.terms.value.replaces.any(id => id == edited_id or not @lines.has(id))
    if offer.status is :open and (@ticket.status.is_closed or is_stale) { offer.status = :lapsed }
  }
}
