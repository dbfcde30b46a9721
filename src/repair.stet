// The rules of a repair, as plain code on plain values. Every change to a ticket is an Action, and
// goes through `Repair.apply` in claims.stet, so its claims also cover any action that's added
// later.
part claims, mailing, offers

import json { Json }
import maps
import sql { Row }

// These are far beyond any real repair. They keep a ticket quick to load, and every amount exact in
// any client's JSON.
pub const max_lines = 200
const max_price = 100_000_000
pub type Total = Int where 0 <= it <= 1_000_000_000_000
pub type Price = Int where 0 <= it <= max_price
pub type Quantity = Int where 1 <= it <= 100_000

pub type LineKind = labor | part | storage
pub LineKind is Json, Row

// One line counts all of a ticket's storage days. It has this id, which the database never gives
// out, and needs no room under `max_lines`.
const storage_id = 0

pub data Line { kind: LineKind, description: Text, quantity: Quantity, unit_cents: Price }
pub Line is Json, Row

pub fn Line.cents(self) -> Int { @quantity * @unit_cents }

pub table Status | awaits_answer: Bool | is_authorized: Bool | is_closed: Bool {
  draft          | false               | false               | false
  quoted         | true                | false               | false
  approved       | false               | true                | false
  in_progress    | false               | true                | false
  paused         | true                | false               | false
  finished       | false               | true                | true
  declined       | false               | false               | true
  canceled       | false               | false               | true
}

pub Status is Json, Row

pub data Ticket {
  email: Text = "",
  status: Status = :draft,
  estimate_cents: Total = 0,
  approved_cents: Total? = none,
  is_waiting_for_parts: Bool = false,
  storage_cents_per_day: Price = 0,
  next_storage_at: Moment? = none,

  // A waiting mail holds this count, and is out of date once it has moved. The size of
  // `address_changes` wouldn't do, since the earliest corrections were counted but have no entry.
  corrections: Int = 0,
}

pub Ticket is Row

pub data Approval { email: Text, total_cents: Total, approved_at: Moment }
pub Approval is Json, Row

// The record of a correction, which is for mechanics to read.
pub data AddressChange { from_email: Text, to_email: Text, mechanic: Text, changed_at: Moment }
pub AddressChange is Json, Row

// A ticket with all that belongs to it. Approvals are numbered from 1, and the rest go by id.
pub data Repair {
  ticket: Ticket = Ticket {},
  lines: Map<Int, Line> = Map(),
  approvals: Map<Int, Approval> = Map(),
  offers: Map<Int, Offer> = Map(),
  address_changes: Map<Int, AddressChange> = Map(),
}

// What a mechanic can do.
pub type Work =
  | add_line(Line)
  | replace_line(id: Int, line: Line)
  | remove_line(id: Int)
  | quote
  | start
  | wait_for_parts
  | receive_parts
  | finish
  | cancel
  | make_offer(Terms)
  | withdraw_offer(id: Int)
  | correct_email(email: Text, mechanic: Text)

// What a customer can say to a total or an offer. `shown_cents` is the total as they saw it.
pub type Answer =
  | approve(shown_cents: Int)
  | decline(shown_cents: Int)
  | accept_offer(id: Int, shown_cents: Int)
  | reject_offer(id: Int)

// `email` is the customer's confirmed address.
pub type Action = work(Work) | answer(email: Text, answer: Answer) | add_storage_day

pub type Refusal =
  | no_such_line
  | no_such_offer
  | offer_closed
  | too_many_lines
  | too_many_offers
  | estimate_too_large
  | wrong_status(Status)
  | not_their_ticket
  | total_changed
  | waiting_for_parts
  | storage_is_automatic
  | storage_not_due

// This isn't a refusal. The caller should add the day, and then try its action again.
pub data StorageDayFirst {}

// ## What's true of every ticket

fn Repair.adds_up(self) -> Bool {
  @ticket.estimate_cents == maps.sum(@lines, line => line.quantity * line.unit_cents)
}

// An approval by an address that has since been corrected is kept, but doesn't count.
fn Repair.last_approved_cents(self) -> Total? {
  last = try @approvals.get(@approvals.size)
  if last.email == @ticket.email { last.total_cents } else { none }
}

fn Repair.has_orderly_approvals(self) -> Bool {
  @approvals.all((number, _) => 1 <= number <= @approvals.size)
    and @ticket.approved_cents == @last_approved_cents()
}

fn Ticket.is_within_approval(self) -> Bool {
  @approved_cents is some(approved) and 10 * @estimate_cents <= 11 * approved
}

// Storage stops while an answer is awaited, so the total that was mailed stays the one to answer.
fn Ticket.accrues_storage(self) -> Bool {
  @status is :approved and @is_waiting_for_parts and @storage_cents_per_day > 0
}

fn Repair.has_orderly_storage(self) -> Bool {
  if (@ticket.next_storage_at is not none) != @ticket.accrues_storage() { return false }
  if not @lines.all((id, line) => (line.kind is :storage) == (id == storage_id)) { return false }
  line = @lines.get(storage_id) else return true
  line.unit_cents == @ticket.storage_cents_per_day
}

// An open offer is on a ticket that can take it, and what it would replace is still there.
fn Repair.has_orderly_offers(self) -> Bool {
  @offers.all((_, offer) => offer.status is not :open or @can_keep_open(offer.terms.value))
}

fn Repair.can_keep_open(self, terms: Terms) -> Bool {
  @ticket.status is :quoted | :approved | :in_progress | :paused
    and terms.lines.all(line => line.kind is not :storage)
    and terms.replaces.all(id => id != storage_id and @lines.has(id))
}

pub fn Repair.is_valid(self) -> Bool {
  @adds_up()
    and @has_orderly_approvals()
    and @has_orderly_storage()
    and @has_orderly_offers()
    and (not @ticket.status.is_authorized or @ticket.is_within_approval())
    and not (@ticket.status is :in_progress and @ticket.is_waiting_for_parts)
}

// ## Changing a ticket

// Only `Repair.apply` calls this. It's in claims.stet, with all that's proved of this code.
fn Repair.carry_out(edit self, action: Action, now: Moment) -> Mailing {
  spec was = old self

  before = copy @ticket

  // This comes first, so that a stranger learns nothing from the other refusals.
  if action is :answer(email, _) and email != @ticket.email { fail Refusal.not_their_ticket }
  if action.comes_after_storage() and @can_add_storage_day(now) { fail StorageDayFirst {} }

  match action {
    :work(work) => @do_work(work, now)
    :answer(email, answer) => @take_answer(email, answer, now)
    :add_storage_day => @add_storage_day(now)
  }

  @ticket.update_wait(now)

  // This is the part of the rule for open offers that lapsing doesn't see to. Without this step,
  // the proof that a ticket stays valid needs a long search.
  prove every _, offer in @offers {
    if was.is_valid() and offer.status is :open {
      @ticket.status is not :draft
        and offer.terms.value.lines.all(line => line.kind is not :storage)
        and not offer.terms.value.replaces.has(storage_id)
    }
  }

  @lapse_offers(edited_id: if action is :work(:replace_line(id, _)) { id } else { none })
  mailing_for(action, before, @ticket)
}

// Whether the storage days that are due have to be added before this action.
fn Action.comes_after_storage(self) -> Bool {
  match self {
    :work(_) | :answer(_, :accept_offer(_, _) | :reject_offer(_)) => true

    // No day is due while a total awaits an answer. At any other time the answer is refused, and
    // adding the days could pause the ticket, and so let through an answer that nobody asked for.
    :answer(_, :approve(_) | :decline(_)) => false
    :add_storage_day => false
  }
}

fn Repair.do_work(edit self, work: Work, now: Moment) {
  // A closed ticket's offers have all ended, which is the refusal that a withdrawal gets.
  if @ticket.status.is_closed and work is not :withdraw_offer(_) {
    fail Refusal.wrong_status(@ticket.status)
  }

  match work {
    :add_line(line) => {
      if line.kind is :storage { fail Refusal.storage_is_automatic }
      if maps.count(@lines, other => other.kind is not :storage) >= max_lines {
        fail Refusal.too_many_lines
      }

      add_line(edit @lines, line)
      @reprice()
    }
    :replace_line(id, line) => {
      if not @lines.has(id) { fail Refusal.no_such_line }
      if id == storage_id or line.kind is :storage { fail Refusal.storage_is_automatic }
      @lines[id] = line
      @reprice()
    }
    :remove_line(id) => {
      _ = @lines.swap_remove(id) else fail Refusal.no_such_line
      @reprice()
    }
    :quote => @ticket.advance(from: :draft, to: :quoted)
    :start => {
      @ticket.advance(from: :approved, to: :in_progress)
      if @ticket.is_waiting_for_parts { fail Refusal.waiting_for_parts }
    }
    :wait_for_parts => {
      @ticket.is_waiting_for_parts = true
      if @ticket.status is :in_progress { @ticket.status = :approved }
    }
    :receive_parts => @ticket.is_waiting_for_parts = false
    :finish => @ticket.advance(from: :in_progress, to: :finished)
    :cancel => @ticket.status = :canceled
    :make_offer(terms) => @make_offer(terms)
    :withdraw_offer(id) => @end_offer(id, :withdrawn)
    :correct_email(email, mechanic) => @correct_email(email, mechanic, now)
  }
}

// Whoever approved at the old address may have been a stranger, so the new one has to be asked.
fn Repair.correct_email(edit self, email: Str, mechanic: Str, now: Moment) {
  if email == @ticket.email { return }
  change = AddressChange { from_email: @ticket.email, to_email: email, mechanic, changed_at: now }
  maps.add(edit @address_changes, change)
  @ticket.email = email
  @ticket.corrections += 1
  @ticket.approved_cents = @last_approved_cents()
  if @ticket.status.is_authorized { @ticket.status = :quoted }
}

fn add_line(edit lines: Map<Int, Line>, line: Line) {
  claim lines.get(storage_id) == (old lines).get(storage_id)

  maps.add(edit lines, line)
}

fn Ticket.advance(edit self, from: Status, to: Status) {
  if @status != from { fail Refusal.wrong_status(@status) }
  @status = to
}

fn Repair.take_answer(edit self, email: Str, answer: Answer, now: Moment) {
  match answer {
    :approve(shown_cents) => {
      @ticket.check_awaits_answer(shown_cents)
      @approve_estimate(email, now)
    }
    :decline(shown_cents) => {
      @ticket.check_awaits_answer(shown_cents)
      @ticket.status = :declined
    }
    :accept_offer(id, shown_cents) => {
      @accept_offer(id, shown_cents)
      @approve_estimate(email, now)
    }
    :reject_offer(id) => @end_offer(id, :rejected)
  }
}

fn Ticket.check_awaits_answer(self, shown_cents: Int) {
  if not @status.awaits_answer { fail Refusal.wrong_status(@status) }
  if shown_cents != @estimate_cents { fail Refusal.total_changed }
}

fn Repair.approve_estimate(edit self, email: Str, now: Moment) {
  total_cents = @ticket.estimate_cents
  @approvals[@approvals.size + 1] = Approval { email, total_cents, approved_at: now }
  @ticket.approved_cents = total_cents
  if @ticket.status.awaits_answer { @ticket.status = :approved }
}

fn Repair.storage_days(self) -> Int { @lines.get(storage_id)?.quantity else 0 }

// A day that the ticket has no room for mustn't hold up the work that would end its wait.
fn Repair.can_add_storage_day(self, now: Moment) -> Bool {
  @ticket.next_storage_at is some(due)
    and due <= now
    and Quantity.of(@storage_days() + 1) is not none
    and Total.of(@ticket.estimate_cents + @ticket.storage_cents_per_day) is not none
}

fn Repair.add_storage_day(edit self, now: Moment) {
  due = @ticket.next_storage_at else fail Refusal.storage_not_due
  if now < due or @ticket.status.is_closed { fail Refusal.storage_not_due }

  @lines[storage_id] = Line {
    kind: :storage,
    description: "Storage days",
    quantity: Quantity.of(@storage_days() + 1) else fail Refusal.estimate_too_large,
    unit_cents: @ticket.storage_cents_per_day,
  }

  @ticket.next_storage_at = due + 24h
  @reprice()
}

// What the storage days that are due will add to the estimate, before any other change is made.
pub fn storage_due_cents(ticket: Ticket, take lines: Map<Int, Line>, now: Moment) -> Int {
  var repair = Repair { ticket, lines }
  while repair.can_add_storage_day(now) {
    repair.add_storage_day(now) catch _ { panic("a day that's due and fits can be added") }
    repair.ticket.update_wait(now)
  }

  repair.ticket.estimate_cents - ticket.estimate_cents
}

fn Ticket.update_wait(edit self, now: Moment) {
  if @status.is_closed { @is_waiting_for_parts = false }
  @next_storage_at = if @accrues_storage() { @next_storage_at else (now + 24h) } else { none }
}

fn Repair.reprice(edit self) {
  sum = maps.sum(@lines, line => line.cents())
  @ticket.estimate_cents = Total.of(sum) else fail Refusal.estimate_too_large
  if @ticket.status.is_authorized and not @ticket.is_within_approval() { @ticket.status = :paused }
}
