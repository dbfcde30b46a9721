// The server beside a plain model, which is written from SPEC.md and NOTES.md, and shares no code
// with the server. It checks what the proofs leave out: that each route asks for its own action,
// and what's saved and shown.
import server/scenarios { Checkpoint, Reply, TestClient, becomes_true, checkpoint, wait }
import /src/main { pass, with_server }
import ./helpers/mailbox { mailed_totals, offer_amounts, offer_mails }
import ./helpers/replies { address_changes, approvers, column, offers }
import ./helpers/requests {
  accept, add_part, answer, confirmed, correct, end_offer, line, mechanic, mia, offer, quoted,
  reject, take_in, tell, ticket, withdraw,
}

with main

// ## The steps

// The prices are on both sides of ten percent of the first.
table Part | cents: Int {
  wheel    | 10_000
  tire     | 1_001
  chain    | 1_000
  washer   | 0
}

table Order      | path: Str {
  quote          | "quote"
  start          | "start"
  wait_for_parts | "wait-for-parts"
  receive_parts  | "receive-parts"
  finish         | "finish"
  cancel         | "cancel"
}

type Which = oldest | newest

fn Which.index(self, count: Int) -> Int {
  if self is :oldest { 0 } else { count - 1 }
}

type Owner = ann | anne

type Mechanic = max | mia

type OfferStep =
  | make(Part, replaces_last: Bool)
  | accept(Which)
  | accept_other_total(Which)
  | reject(Which)
  | withdraw(Which)

type Step =
  | add(Part)
  | swap_last(Part)
  | remove_first
  | order(Order)
  | approve
  | approve_other_total
  | decline
  | pass_13_hours
  | offer(OfferStep)
  | correct(Owner, by: Mechanic)

// ## The model

// `serial` tells one line from another of the same price.
data ModelLine { serial: Int, cents: Int }

data ModelOffer { cents: Int, replaced: ModelLine?, status: Text = "open" }

data Model {
  owner: Owner = :ann,
  status: Text = "draft",
  storage_days: Int = 0,
  parts: List<ModelLine> = [],
  serials: Int = 0,
  offers: List<ModelOffer> = [],
  approvals: List<(Owner, Int)> = [],
  address_changes: List<Text> = [],
  is_waiting: Bool = false,
  hours_owed: Int = 0,
  mailed: List<(Owner, Int)> = [],
  offers_mailed: List<(Owner, (Int?, Int?))> = [],  // with each mail's `offer_amounts`
}

fn Model.approved(self) -> Int? {
  (by, cents) = try @approvals.last()
  if by == @owner { cents } else { none }
}

fn Model.has_all_mail(self, since: Checkpoint) -> Bool {
  Owner.all.all(owner => {
    totals = @mailed.filter(mail => mail.0 == owner).map(mail => mail.1)
    offered = @offers_mailed.filter(mail => mail.0 == owner).map(mail => mail.1)
    sent = offer_mails(since, owner.name).map(mail => offer_amounts(mail))
    mailed_totals(since, owner.name) == totals
      and sent.size == offered.size
      and offered.all(
        amounts => sent.count(other => other == amounts) == offered.count(other => other == amounts)
      )
  })
}

fn Model.total(self) -> Int { @lines().sum() }

fn Model.lines(self) -> List<Int> {
  parts = @parts.map(part => part.cents)
  if @storage_days > 0 { [@storage_days * 400] + parts } else { parts }
}

fn Model.add(edit self, cents: Int) {
  @serials += 1
  @parts.push(ModelLine { serial: @serials, cents })
}

fn Model.total_with(self, made: ModelOffer) -> Int {
  @total() + made.cents - (made.replaced?.cents else 0)
}

fn Model.shown_offers(self) -> List<Text> {
  @offers.map(made => if made.status == "open" { "{@total_with(made)}" } else { copy made.status })
}

fn Model.mail_offer(edit self, made: ModelOffer) {
  @offers_mailed.push((@owner, (@total_with(made), @approved())))
}

fn Model.end_offer(edit self, which: Which, status: Str) -> ModelOffer? {
  edit made = @offers.get(which.index(@offers.size)) else return none
  if made.status != "open" { return none }
  made.status = status
  copy made
}

fn Model.try_offer_step(edit self, step: OfferStep) -> Bool {
  match step {
    :make(part, replaces_last) => {
      if @status == "draft" or (replaces_last and @parts.is_empty()) { return false }
      replaced = if replaces_last { @parts.last() } else { none }
      made = ModelOffer { cents: part.cents, replaced }
      @offers.push(made)
      @mail_offer(made)
    }
    :accept(which) => {
      made = @end_offer(which, "accepted") else return false
      @parts.retain(part => part != made.replaced)
      @add(made.cents)
      @approvals.push((@owner, @total()))
      _ = @advance(["quoted", "paused"], "approved")
    }
    :accept_other_total(_) => return false
    :reject(which) => return @end_offer(which, "rejected") is not none
    :withdraw(which) => return @end_offer(which, "withdrawn") is not none
  }

  true
}

fn Model.advance(edit self, from: [Str], to: Str) -> Bool {
  if not from.has(@status) { return false }
  @status = to
  true
}

// Returns whether the step is accepted.
fn Model.try_step(edit self, step: Step) -> Bool {
  if @status is "finished" | "declined" | "canceled" { return step is :pass_13_hours }

  match step {
    :add(part) => @add(part.cents)
    :swap_last(part) => {
      _ = @parts.pop() else return false
      @add(part.cents)
    }
    :remove_first => {
      if @lines().is_empty() { return false }
      if @storage_days > 0 { @storage_days = 0 } else { _ = @parts.remove(0) }
    }
    :order(:quote) => return @advance(["draft"], "quoted")
    :order(:start) => return not @is_waiting and @advance(["approved"], "in_progress")
    :order(:wait_for_parts) => {
      @is_waiting = true
      _ = @advance(["in_progress"], "approved")
    }
    :order(:receive_parts) => @is_waiting = false
    :order(:finish) => return @advance(["in_progress"], "finished")
    :order(:cancel) => @status = "canceled"
    :approve => {
      if not @advance(["quoted", "paused"], "approved") { return false }
      @approvals.push((@owner, @total()))
    }
    :approve_other_total => return false
    :decline => return @advance(["quoted", "paused"], "declined")
    :pass_13_hours => @hours_owed += 13
    :offer(on_offer) => return @try_offer_step(on_offer)
    :correct(owner, by) => if owner != @owner {
      @address_changes.push("{@owner}@example.com to {owner}@example.com by {by}")
      @owner = owner
      _ = @advance(["approved", "in_progress"], "quoted")
      for open in @offers.filter(made => made.status == "open") { @mail_offer(open) }
    }
  }

  true
}

fn Model.take_step(edit self, step: Step) -> Bool {
  before = (copy @status, @total(), @owner)
  if not @try_step(step) { return false }

  if @status != "approved" or not @is_waiting { @hours_owed = 0 }
  if @hours_owed >= 24 {
    @hours_owed -= 24
    @storage_days += 1
  }

  if @approved() is some(approved) and 10 * @total() > 11 * approved {
    if @advance(["approved", "in_progress"], "paused") { @hours_owed = 0 }
  }

  if @status is "quoted" | "paused" and (copy @status, @total(), @owner) != before {
    @mailed.push((@owner, @total()))
  }

  for edit made in @offers {
    is_gone = made.replaced is some(replaced) and not @parts.has(replaced)
    if made.status == "open" and (is_gone or @status is "finished" | "declined" | "canceled") {
      made.status = "lapsed"
    }
  }

  true
}

// ## Sending a step to the server

// Returns whether the server accepts the step.
fn send_step(step: Step, id: Int, customer: TestClient) -> Bool {
  seen = ticket(id)
  (total, line_ids) = (seen.int_at("estimate_cents"), column(seen, "lines", "id"))
  reply = match step {
    :add(part) => add_part(id, part.cents)
    :swap_last(part) =>
      mechanic().put("/tickets/{id}/lines/{line_ids.last() else 999}", line("part", part.cents))
    :remove_first => mechanic().delete("/tickets/{id}/lines/{line_ids.first() else 999}")
    :order(order) => tell(id, order.path)
    :approve => answer(customer, id, "approve", total)
    :approve_other_total => answer(customer, id, "approve", total - 1)
    :decline => answer(customer, id, "decline", total)
    :pass_13_hours => {
      pass(13h)
      return true
    }
    :offer(on_offer) => send_offer_step(on_offer, seen, customer)
    :correct(owner, by) =>
      correct(id, "{owner.name}@example.com", if by is :mia { mia() } else { mechanic() })
  }

  expect reply.status() < 500
  if reply.status() >= 400 { expect ticket(id).body == seen.body }
  reply.status() < 300
}

fn send_offer_step(step: OfferStep, seen: Reply, customer: TestClient) -> Reply {
  id = seen.int_at("id")
  match step {
    :make(part, replaces_last) => {
      last_id = column(seen, "lines", "id").last() else 999
      offer(id, [line("part", part.cents)], if replaces_last { [last_id] } else { List<Int>() })
    }
    :accept(which) => accept(customer, id, chosen_id(seen, which), chosen_total(seen, which))
    :accept_other_total(which) =>
      accept(customer, id, chosen_id(seen, which), chosen_total(seen, which) + 1)
    :reject(which) => reject(customer, id, chosen_id(seen, which))
    :withdraw(which) => withdraw(id, chosen_id(seen, which))
  }
}

fn chosen_id(seen: Reply, which: Which) -> Int {
  column(seen, "offers", "id").get(which.index(seen.int_at("offers.size"))) else 999
}

// If the offer has no total, this is the estimate.
fn chosen_total(seen: Reply, which: Which) -> Int {
  offers(seen).get(which.index(seen.int_at("offers.size")))?.to_int()
    else seen.int_at("estimate_cents")
}

// ## Comparing the two

// A run begins with some of these, since random steps would seldom get far.
const opening: List<Step> = [
  :add(:wheel),
  :order(:quote),
  :approve,
  :order(:start),
  :order(:wait_for_parts),
  :pass_13_hours,
  :pass_13_hours,
]

type OpeningSize = Int where 0 <= it <= 7

type Steps = List<Step> where it.size <= 12

test "the server agrees with a plain model of a ticket" (begun: OpeningSize, steps: Steps) {
  set_time_limit(5m)
  compare_with_model(opening[..begun] + steps)
}

type Turns = List<(Step, OfferStep)> where it.size <= 4

test "the server agrees with that model once there are offers" (begun: OpeningSize, turns: Turns) {
  set_time_limit(5m)
  substitutes: List<Step> = [:offer(:make(:tire, true)), :offer(:make(:wheel, true))]
  steps = turns.flat_map(((step, on_offer)) => [Step.offer(on_offer), step])
  compare_with_model(opening[..begun] + substitutes + steps)
}

type Moves = List<(Owner, Mechanic, Step)> where it.size <= 4

test "the server agrees with that model as an address is corrected" (
  begun: OpeningSize,
  moves: Moves,
) {
  set_time_limit(5m)
  steps = moves.flat_map(((owner, by, step)) => [Step.correct(owner, by), step])
  compare_with_model(opening[..begun] + [Step.offer(:make(:tire, true))] + steps)
}

fn compare_with_model(all_steps: [Step]) {
  with_server(() => {
    (bos, id) = (quoted("bo", 500), take_in("ann"))
    clients = Owner.all.map(owner => confirmed(owner.name))
    (untouched, since) = (ticket(bos).body, checkpoint())
    var model = Model {}
    for step in all_steps {
      expect send_step(step, id, clients[Int(model.owner)]) == model.take_step(step)

      expect clients[1 - Int(model.owner)].get("/tickets/{id}").status() == 404
      seen = clients[Int(model.owner)].get("/tickets/{id}")
      expect Owner.all.all(owner => seen.contains("{owner}@example.com") == (owner == model.owner))
      expect approvers(seen) == model.approvals.map(((by, _)) => if by == model.owner {
        "{by}@example.com"
      } else {
        "null"
      })

      expect approvers(ticket(id)) == model.approvals.map(((by, _)) => "{by}@example.com")
      expect seen.text_at("status") == model.status
      expect seen.int_at("estimate_cents") == model.total()
      expect column(seen, "lines", "total_cents") == model.lines()
      expect column(seen, "approvals", "total_cents") == model.approvals.map(given => given.1)
      expect seen.json_at("approved_cents").to_int() == model.approved()
      expect offers(seen) == model.shown_offers()
      expect address_changes(ticket(id)) == model.address_changes
      expect becomes_true(20s, () => model.has_all_mail(since))
    }

    wait(2s)
    expect model.has_all_mail(since) and ticket(bos).body == untouched
  })
}
