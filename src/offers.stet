// Extra work that a customer can take or leave. The claims about it are on `Repair.apply`.
part of repair

const max_offers = 50

pub type OfferStatus = open | accepted | rejected | withdrawn | lapsed
pub OfferStatus is Json, Row

// What an offer proposes, which is never edited. `replaces` has the ids of the lines that would go.
pub data Terms { reason: Text, lines: List<Line>, replaces: Set<Int> }
pub Terms is Json

pub data Offer { terms: json.AsText<Terms>, status: OfferStatus }
pub Offer is Row

// `shown_cents` is the offer's total as the customer saw it.
pub type Choice = accept(shown_cents: Int) | reject

// `email` is the caller's confirmed address.
pub data OfferAnswer { email: Text, offer_id: Int, choice: Choice }

fn Terms.apply_to(self, edit lines: Map<Int, Line>) {
  for line in @lines { add_line(edit lines, line) }
  for id in @replaces.keys() { _ = lines.swap_remove(id) }
}

// The estimate that a ticket with these lines would have if the offer were accepted.
pub fn Terms.total_with(self, lines: Map<Int, Line>) -> Int {
  var changed = copy lines
  @apply_to(edit changed)
  Int(maps.sum(changed, line => line.cents()))
}

fn Repair.make_offer(edit self, terms: Terms) {
  if @ticket.status is :draft { fail Refusal.wrong_status(@ticket.status) }
  if terms.lines.any(line => line.kind is :storage) or terms.replaces.has(storage_id) {
    fail Refusal.storage_is_automatic
  }

  if not terms.replaces.all(id => @lines.has(id)) { fail Refusal.no_such_line }
  if @offers.size >= max_offers { fail Refusal.too_many_offers }
  _ = @checked_total(terms)
  maps.add(edit @offers, Offer { terms: json.AsText(terms), status: :open })
}

// The estimate if the offer were accepted. It fails if the result would pass a limit.
fn Repair.checked_total(self, terms: Terms) -> Total {
  kept = maps.count(@lines, line => line.kind is not :storage) - terms.replaces.size
  if kept + terms.lines.size > max_lines { fail Refusal.too_many_lines }
  Total.of(terms.total_with(@lines)) else fail Refusal.estimate_too_large
}

fn Repair.take_offer_answer(edit self, answer: OfferAnswer, now: Moment) {
  match answer.choice {
    :accept(shown_cents) => {
      @end_offer(answer.offer_id, :accepted)
      terms = @offers[answer.offer_id].terms.value
      if shown_cents != terms.total_with(@lines) { fail Refusal.total_changed }

      @ticket.estimate_cents = @checked_total(terms)
      terms.apply_to(edit @lines)
      @approve_estimate(answer.email, now)
    }
    :reject => @end_offer(answer.offer_id, :rejected)
  }
}

fn Repair.end_offer(edit self, id: Int, status: OfferStatus) {
  edit offer = @offers.get(id) else fail Refusal.no_such_offer
  if offer.status is not :open { fail Refusal.offer_closed }
  offer.status = status
}

// Ends each open offer whose ticket has closed, or that replaces a line which was edited or is
// gone. An edit has to be named, since it counts even if it left the line as it was.
fn Repair.lapse_offers(edit self, edited_id: Int?) {
  for _, edit offer in @offers {
    is_stale = offer.terms.value.replaces.any(id => id == edited_id or not @lines.has(id))
    if offer.status is :open and (@ticket.status.is_closed or is_stale) { offer.status = :lapsed }
  }
}
