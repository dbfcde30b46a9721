// The rules of a repair, as plain code on plain values. Every change to a ticket is an Action, and
// goes through `Repair.apply`, so the claims there also cover any action that's added later.
part mailing, offers

import json { Json }
import maps
import sql { Row }

// These are far beyond any real repair. They keep a ticket quick to load, and every amount exact in
// any client's JSON.
pub const max_lines = 200
const max_price = 100_000_000
pub type Total = Int where 0 <= it <= 1_000_000_000_000
pub type Price = Int where 0 <= it <= max_price
pub type Quantity = Int where 1 <= it <= 100_000

pub type LineKind = labor | part | storage
pub LineKind is Json, Row

// One line counts all of a ticket's storage days. It has this id, which the database never gives
// out, and needs no room under `max_lines`.
const storage_id = 0

pub data Line { kind: LineKind, description: Text, quantity: Quantity, unit_cents: Price }
pub Line is Json, Row

pub fn Line.cents(self) -> Int { @quantity * @unit_cents }

pub table Status | awaits_answer: Bool | is_authorized: Bool | is_closed: Bool {
  draft          | false               | false               | false
  quoted         | true                | false               | false
  approved       | false               | true                | false
  in_progress    | false               | true                | false
  paused         | true                | false               | false
  finished       | false               | true                | true
  declined       | false               | false               | true
  canceled       | false               | false               | true
}

pub Status is Json, Row

pub data Ticket {
  email: Text = "",
  status: Status = :draft,
  estimate_cents: Total = 0,
  approved_cents: Total? = none,
  is_waiting_for_parts: Bool = false,
  storage_cents_per_day: Price = 0,
  next_storage_at: Moment? = none,

  // A waiting mail holds this count, and is out of date once it has moved. The size of
  // `address_changes` wouldn't do, since the earliest corrections were counted but have no entry.
  corrections: Int = 0,
}

pub Ticket is Row

pub data Approval { email: Text, total_cents: Total, approved_at: Moment }
pub Approval is Json, Row

// The record of a correction, which is for mechanics to read.
pub data AddressChange { from_email: Text, to_email: Text, mechanic: Text, changed_at: Moment }
pub AddressChange is Json, Row

// A ticket with all that belongs to it. Approvals are numbered from 1, and the rest go by id.
pub data Repair {
  ticket: Ticket = Ticket {},
  lines: Map<Int, Line> = Map(),
  approvals: Map<Int, Approval> = Map(),
  offers: Map<Int, Offer> = Map(),
  address_changes: Map<Int, AddressChange> = Map(),
}

// What a mechanic can do.
pub type Work =
  | add_line(Line)
  | replace_line(id: Int, line: Line)
  | remove_line(id: Int)
  | quote
  | start
  | wait_for_parts
  | receive_parts
  | finish
  | cancel
  | make_offer(Terms)
  | withdraw_offer(id: Int)
  | correct_email(email: Text, mechanic: Text)

// What a customer can say to a total or an offer. `shown_cents` is the total as they saw it.
pub type Answer =
  | approve(shown_cents: Int)
  | decline(shown_cents: Int)
  | accept_offer(id: Int, shown_cents: Int)
  | reject_offer(id: Int)

// `email` is the customer's confirmed address.
pub type Action = work(Work) | answer(email: Text, answer: Answer) | add_storage_day

pub type Refusal =
  | no_such_line
  | no_such_offer
  | offer_closed
  | too_many_lines
  | too_many_offers
  | estimate_too_large
  | wrong_status(Status)
  | not_their_ticket
  | total_changed
  | waiting_for_parts
  | storage_is_automatic
  | storage_not_due

// This isn't a refusal. The caller should add the day, and then try its action again.
pub data StorageDayFirst {}

// ## What's true of every ticket

fn Repair.adds_up(self) -> Bool {
  @ticket.estimate_cents == maps.sum(@lines, line => line.quantity * line.unit_cents)
}

// An approval by an address that has since been corrected is kept, but doesn't count.
fn Repair.last_approved_cents(self) -> Total? {
  last = try @approvals.get(@approvals.size)
  if last.email == @ticket.email { last.total_cents } else { none }
}

fn Repair.has_orderly_approvals(self) -> Bool {
  @approvals.all((number, _) => 1 <= number <= @approvals.size)
    and @ticket.approved_cents == @last_approved_cents()
}

fn Ticket.is_within_approval(self) -> Bool {
  @approved_cents is some(approved) and 10 * @estimate_cents <= 11 * approved
}

// Storage stops while an answer is awaited, so the total that was mailed stays the one to answer.
fn Ticket.accrues_storage(self) -> Bool {
  @status is :approved and @is_waiting_for_parts and @storage_cents_per_day > 0
}

fn Repair.has_orderly_storage(self) -> Bool {
  if (@ticket.next_storage_at is not none) != @ticket.accrues_storage() { return false }
  if not @lines.all((id, line) => (line.kind is :storage) == (id == storage_id)) { return false }
  line = @lines.get(storage_id) else return true
  line.unit_cents == @ticket.storage_cents_per_day
}

// An open offer is on a ticket that can take it, and what it would replace is still there.
fn Repair.has_orderly_offers(self) -> Bool {
  @offers.all((_, offer) => offer.status is not :open or @can_keep_open(offer.terms.value))
}

fn Repair.can_keep_open(self, terms: Terms) -> Bool {
  @ticket.status is :quoted | :approved | :in_progress | :paused
    and terms.lines.all(line => line.kind is not :storage)
    and terms.replaces.all(id => id != storage_id and @lines.has(id))
}

pub fn Repair.is_valid(self) -> Bool {
  @adds_up()
    and @has_orderly_approvals()
    and @has_orderly_storage()
    and @has_orderly_offers()
    and (not @ticket.status.is_authorized or @ticket.is_within_approval())
    and not (@ticket.status is :in_progress and @ticket.is_waiting_for_parts)
}

// ## What the claims expect of each action

// These take their limits from NOTES.md and not from the code, so that a slip in one is noticed.
spec fn Repair.has_room_for(self, more_cents: Int) -> Bool {
  @ticket.estimate_cents + more_cents <= 1_000_000_000_000
}

spec fn Repair.allows(self, work: Work) -> Bool {
  @ticket.status is not :finished | :declined | :canceled and match work {
    :add_line(line) => line.kind is :labor | :part
      and maps.count(@lines, other => other.kind is not :storage) < 200
      and @has_room_for(line.quantity * line.unit_cents)
    :replace_line(id, line) => line.kind is :labor | :part
      and @lines.get(id) is some(replaced)
      and replaced.kind is :labor | :part
      and @has_room_for(line.quantity * line.unit_cents - replaced.quantity * replaced.unit_cents)
    :remove_line(id) => @lines.has(id)
    :quote => @ticket.status is :draft
    :start => @ticket.status is :approved and not @ticket.is_waiting_for_parts
    :finish => @ticket.status is :in_progress
    :make_offer(terms) => @ticket.status is not :draft
      and @offers.size < 50
      and terms.lines.all(line => line.kind is :labor | :part)
      and terms.replaces.all(id => @lines.get(id) is some(line) and line.kind is :labor | :part)
      and @has_room_for_all(terms)
    :withdraw_offer(id) => @offers.get(id) is some(offer) and offer.status is :open
    :wait_for_parts | :receive_parts | :cancel | :correct_email(_, _) => true
  }
}

spec fn Repair.owes_storage(self, now: Moment) -> Bool {
  @ticket.next_storage_at is some(due)
    and due <= now
    and (@lines.get(storage_id)?.quantity else 0) < 100_000
    and @has_room_for(@ticket.storage_cents_per_day)
}

spec fn Action.status_after(self, ticket: Ticket) -> Status {
  status = ticket.status
  match self {
    :answer(_, :approve(_)) => :approved
    :answer(_, :decline(_)) => :declined
    :answer(_, :accept_offer(_, _)) if status is :quoted | :paused => :approved
    :work(:quote) => :quoted
    :work(:start) => :in_progress
    :work(:wait_for_parts) if status is :in_progress => :approved
    :work(:finish) => :finished
    :work(:cancel) => :canceled
    :work(:correct_email(email, _))
      if email != ticket.email and status is :approved | :in_progress => :quoted
    else => status
  }
}

spec fn Action.names_line(self, id: Int) -> Bool {
  match self {
    :work(:replace_line(named, _) | :remove_line(named)) => id == named
    :add_storage_day => id == storage_id
    else => false
  }
}

// ## Changing a ticket

// A refused action may leave the repair half changed, so the caller has to discard it.
pub fn Repair.apply(edit self, action: Action, now: Moment) -> Mailing {
  spec was = old self
  spec is_done = succeeds and was.is_valid()
  spec accepted = was.terms_to_accept(action)

  claim if is_done { @adds_up() }
  claim if is_done { @has_orderly_approvals() }
  claim if is_done { @has_orderly_storage() }
  claim if is_done { @has_orderly_offers() }
  claim if is_done { @is_valid() }

  // No bike is worked on, or handed back, at over 110 percent of the last total that its owner
  // approved. This goes by the lines and the approvals, and not by the ticket's own totals.
  claim if is_done and @ticket.status is :in_progress | :finished {
    @approvals.get(@approvals.size) is some(last)
      and last.email == @ticket.email
      and 10 * maps.sum(@lines, line => line.quantity * line.unit_cents) <= 11 * last.total_cents
  }

  // An action leaves every line as it was, apart from those that it or its offer names.
  claim every id: Int {
    if succeeds
        and was.lines.has(id)
        and not action.names_line(id)
        and not (accepted is some(terms) and terms.replaces.has(id)) {
      @lines.get(id) == was.lines.get(id)
    }
  }

  // No line appears, other than the one that a mechanic adds, the one for storage, or those of
  // the offer that's accepted.
  claim every id: Int {
    if succeeds and not was.lines.has(id) and @lines.get(id) is some(added) {
      if id == storage_id {
        action is :add_storage_day
      } else {
        action == :work(:add_line(added)) or (accepted is some(terms) and terms.lines.has(added))
      }
    }
  }

  // A line is added once, replaced or removed, and the estimate moves by just that much.
  claim if is_done {
    spec rise = @ticket.estimate_cents - was.ticket.estimate_cents
    match action {
      :work(:add_line(line)) =>
        @lines.size == was.lines.size + 1 and rise == line.quantity * line.unit_cents
      :work(:replace_line(id, line)) => was.lines.get(id) is some(replaced)
        and @lines.get(id) == line
        and rise == line.quantity * line.unit_cents - replaced.quantity * replaced.unit_cents
      :work(:remove_line(id)) => was.lines.get(id) is some(removed)
        and not @lines.has(id)
        and rise == -removed.quantity * removed.unit_cents
      :add_storage_day => rise == was.ticket.storage_cents_per_day
      _ if accepted is some(terms) => terms.replaces.all(id => not @lines.has(id))
        and @lines.size == was.lines.size + terms.lines.size - terms.replaces.size
        and rise == terms.rise(was.lines)
      else => rise == 0
    }
  }

  // Work on an approved ticket pauses it just when the estimate goes over that limit.
  claim if is_done
      and was.ticket.status is :approved | :in_progress
      and accepted is none
      and was.ticket.approved_cents is some(approved) {
    (@ticket.status is :paused) == (10 * @ticket.estimate_cents > 11 * approved)
  }

  // Only an answer, an accepted offer or a cancellation ends the wait for an answer.
  claim if is_done
      and was.ticket.status is :quoted | :paused
      and accepted is none
      and action is not :answer(_, :approve(_) | :decline(_)) | :work(:cancel) {
    @ticket.status == was.ticket.status
  }

  // A total is answered just when that's awaited, from the ticket's address, for its exact
  // estimate.
  claim if action is :answer(email, :approve(shown_cents) | :decline(shown_cents)) {
    succeeds
      == (was.ticket.status is :quoted | :paused
        and email == was.ticket.email
        and shown_cents == was.ticket.estimate_cents)
  }

  // A stranger's answer gets one refusal, whatever the ticket's status, total and offers are.
  claim if action is :answer(email, _) and email != was.ticket.email { fails :not_their_ticket }

  // An offer is answered just when it's open, and from the ticket's address. Accepting also takes
  // the exact total that would result, and room for it.
  claim if was.is_valid() and action is :answer(email, :accept_offer(id, shown_cents)) {
    succeeds
      == (was.allows_answer_to_offer(email, id, now)
        and accepted is some(terms)
        and was.has_room_for_all(terms)
        and shown_cents == was.ticket.estimate_cents + terms.rise(was.lines))
  }

  claim if was.is_valid() and action is :answer(email, :reject_offer(id)) {
    succeeds == was.allows_answer_to_offer(email, id, now)
  }

  // Nothing else is refused without a reason either, and nothing that has one gets through.
  claim if was.is_valid() and action is :work(work) {
    succeeds == (was.allows(work) and not was.owes_storage(now))
  }

  claim if was.is_valid() and action is :add_storage_day { succeeds == was.owes_storage(now) }

  // Apart from a pause, the status is the one that was asked for.
  claim if is_done {
    @ticket.status == action.status_after(was.ticket)
      or (@ticket.status is :paused and was.ticket.status is :approved | :in_progress)
  }

  // An approval records who gave it, when, and the total that was shown. Nothing else adds one.
  claim if is_done {
    if action is :answer(email, :approve(shown_cents) | :accept_offer(_, shown_cents)) {
      @ticket.estimate_cents == shown_cents
        and @approvals.size == was.approvals.size + 1
        and @approvals.get(@approvals.size) is some(added)
        and added.email == email
        and added.approved_at == now
        and added.total_cents == shown_cents
    } else {
      @approvals.size == was.approvals.size
    }
  }

  // The ticket is then approved. If an offer was accepted while work was going on, that goes on.
  claim if is_done and action is :answer(_, :approve(_)) { @ticket.status is :approved }
  claim if is_done and action is :answer(_, :accept_offer(_, _)) {
    @ticket.status is :approved | :in_progress
  }

  // No approval is ever changed or removed.
  claim every number: Int {
    if is_done and was.approvals.get(number) is some(approval) {
      @approvals.get(number) == some(approval)
    }
  }

  // Only an answer declines a ticket, and a closed ticket takes no more changes.
  claim if is_done {
    (@ticket.status is :declined) == (action is :answer(_, :decline(_)))
  }

  claim if was.ticket.status is :finished | :declined | :canceled { fails }

  // A storage day is only added once it's due, to an approved ticket that's waiting for parts. It
  // costs the ticket's daily price, and the next is due no sooner than a day after it.
  claim if is_done and action is :add_storage_day {
    was.ticket.status is :approved
      and was.ticket.is_waiting_for_parts
      and @ticket.estimate_cents == was.ticket.estimate_cents + was.ticket.storage_cents_per_day
      and was.ticket.next_storage_at is some(due)
      and due <= now
      and (@ticket.next_storage_at is none or @ticket.next_storage_at == due + 24h)
      and @lines.get(storage_id) is some(days)
      and days.kind is :storage
      and days.quantity == (was.lines.get(storage_id)?.quantity else 0) + 1
      and days.unit_cents == was.ticket.storage_cents_per_day
  }

  // No day is lost, however late the job is. Once one is due, the ticket's next change adds it.
  claim if is_done and was.owes_storage(now) {
    @lines.get(storage_id) is some(days)
      and days.quantity == (was.lines.get(storage_id)?.quantity else 0) + 1
  }

  // A ticket keeps the storage price that it was taken in at.
  claim @ticket.storage_cents_per_day == was.ticket.storage_cents_per_day

  // A wait for parts lasts until they arrive or the ticket is closed, and no work is done in it.
  claim if is_done {
    @ticket.is_waiting_for_parts
      == (@ticket.status is not :finished | :declined | :canceled
        and action is not :work(:receive_parts)
        and (was.ticket.is_waiting_for_parts or action is :work(:wait_for_parts)))
  }

  claim if is_done and (was.ticket.is_waiting_for_parts or @ticket.is_waiting_for_parts) {
    @ticket.status is not :in_progress | :finished
  }

  // Storage runs just while an approved ticket waits, unless it's free. The first day is due 24
  // hours after that begins or resumes, and only adding a day moves the time.
  claim if is_done {
    if @ticket.status is not :approved
        or not @ticket.is_waiting_for_parts
        or @ticket.storage_cents_per_day == 0 {
      @ticket.next_storage_at is none
    } else if was.ticket.status is not :approved or not was.ticket.is_waiting_for_parts {
      @ticket.next_storage_at == now + 24h
    } else if action is not :add_storage_day {
      @ticket.next_storage_at == was.ticket.next_storage_at
    } else {
      @ticket.next_storage_at is not none
    }
  }

  // An offer that isn't accepted costs nothing, and neither stops nor starts the work.
  claim if is_done
      and action is :work(:make_offer(_) | :withdraw_offer(_)) | :answer(_, :reject_offer(_)) {
    identical(self, Repair { ..was, offers: @offers })
  }

  // Accepting one adds each of its lines once.
  claim every like: Line {
    if is_done and accepted is some(terms) {
      copies(@lines, like) == copies(was.lines, like) + terms.more_copies(was.lines, like)
    }
  }

  // No offer is ever edited or removed, and one that has ended stays as it is.
  claim every id: Int {
    if succeeds and was.offers.get(id) is some(before) {
      @offers.get(id) is some(after)
        and identical(after.terms, before.terms)
        and (before.status is :open or after.status == before.status)
    }
  }

  // An open offer ends just when it's answered or withdrawn, or has to lapse.
  claim every id: Int {
    if is_done and was.offers.get(id) is some(before) and before.status is :open {
      @offers.get(id)?.status == @offer_status_after(action, id, before.terms.value)
    }
  }

  // No offer appears, other than the one that a mechanic makes, which is open.
  claim if succeeds {
    @offers.size == was.offers.size + if action is :work(:make_offer(_)) { 1 } else { 0 }
  }

  claim every id: Int {
    if succeeds and not was.offers.has(id) and @offers.get(id) is some(made) {
      action is :work(:make_offer(terms))
        and identical(made.terms.value, terms)
        and made.status is :open
    }
  }

  // Only a correction changes the address, and each change is counted.
  claim if succeeds {
    @ticket.email
      == if action is :work(:correct_email(email, _)) { email } else { was.ticket.email }
  }

  claim if succeeds {
    @ticket.corrections
      == was.ticket.corrections + if @ticket.email != was.ticket.email { 1 } else { 0 }
  }

  // Each change of address is recorded once, with both addresses, who made it and when. Nothing
  // else adds to that record.
  claim if succeeds {
    @address_changes.size
      == was.address_changes.size + if @ticket.email != was.ticket.email { 1 } else { 0 }
  }

  claim every id: Int {
    if succeeds and not was.address_changes.has(id) and @address_changes.get(id) is some(added) {
      action is :work(:correct_email(_, mechanic))
        and added.from_email == was.ticket.email
        and added.to_email == @ticket.email
        and added.mechanic == mechanic
        and added.changed_at == now
    }
  }

  // No entry in it is ever changed or removed.
  claim every id: Int {
    if succeeds and was.address_changes.has(id) {
      @address_changes.get(id) == was.address_changes.get(id)
    }
  }

  // A correction leaves the lines, the estimate, the approvals and the offers as they were.
  claim if is_done and action is :work(:correct_email(_, _)) {
    identical(self, Repair { ..was, ticket: @ticket, address_changes: @address_changes })
      and @ticket.estimate_cents == was.ticket.estimate_cents
  }

  // Giving the address that it has changes nothing at all.
  claim if is_done and action is :work(:correct_email(email, _)) and email == was.ticket.email {
    identical(self, was)
  }

  // Nobody inherits another address's go-ahead.
  claim if is_done and @ticket.email != was.ticket.email {
    @ticket.status is :draft | :quoted | :paused
  }

  // The customer is asked just when there's a new question: a quote, a pause, or another total.
  // Any question is new to a new address.
  claim if succeeds {
    result.of_total
      == (@ticket.status is :quoted | :paused
        and (@ticket.status != was.ticket.status
          or @ticket.estimate_cents != was.ticket.estimate_cents
          or @ticket.email != was.ticket.email))
  }

  // A new offer is mailed, and a new address is mailed each offer that's open.
  claim if succeeds {
    (result.of_offers is :newest) == (action is :work(:make_offer(_)))
  }

  claim if succeeds {
    (result.of_offers is :all_open) == (@ticket.email != was.ticket.email)
  }

  before = copy @ticket

  // This comes first, so that a stranger learns nothing from the other refusals.
  if action is :answer(email, _) and email != @ticket.email { fail Refusal.not_their_ticket }
  if action.comes_after_storage() and @can_add_storage_day(now) { fail StorageDayFirst {} }

  match action {
    :work(work) => @do_work(work, now)
    :answer(email, answer) => @take_answer(email, answer, now)
    :add_storage_day => @add_storage_day(now)
  }

  @ticket.update_wait(now)

  // This is the part of the rule for open offers that lapsing doesn't see to.
  prove every _, offer in @offers {
    if was.is_valid() and offer.status is :open {
      @ticket.status is not :draft
        and offer.terms.value.lines.all(line => line.kind is not :storage)
        and not offer.terms.value.replaces.has(storage_id)
    }
  }

  @lapse_offers(edited_id: if action is :work(:replace_line(id, _)) { id } else { none })
  mailing_for(action, before, @ticket)
}

// Whether the storage days that are due have to be added before this action.
fn Action.comes_after_storage(self) -> Bool {
  match self {
    :work(_) | :answer(_, :accept_offer(_, _) | :reject_offer(_)) => true

    // No day is due while a total awaits an answer. At any other time the answer is refused, and
    // adding the days could pause the ticket, and so let through an answer that nobody asked for.
    :answer(_, :approve(_) | :decline(_)) => false
    :add_storage_day => false
  }
}

fn Repair.do_work(edit self, work: Work, now: Moment) {
  // A closed ticket's offers have all ended, which is the refusal that a withdrawal gets.
  if @ticket.status.is_closed and work is not :withdraw_offer(_) {
    fail Refusal.wrong_status(@ticket.status)
  }

  match work {
    :add_line(line) => {
      if line.kind is :storage { fail Refusal.storage_is_automatic }
      if maps.count(@lines, other => other.kind is not :storage) >= max_lines {
        fail Refusal.too_many_lines
      }

      add_line(edit @lines, line)
      @reprice()
    }
    :replace_line(id, line) => {
      if not @lines.has(id) { fail Refusal.no_such_line }
      if id == storage_id or line.kind is :storage { fail Refusal.storage_is_automatic }
      @lines[id] = line
      @reprice()
    }
    :remove_line(id) => {
      _ = @lines.swap_remove(id) else fail Refusal.no_such_line
      @reprice()
    }
    :quote => @ticket.advance(from: :draft, to: :quoted)
    :start => {
      @ticket.advance(from: :approved, to: :in_progress)
      if @ticket.is_waiting_for_parts { fail Refusal.waiting_for_parts }
    }
    :wait_for_parts => {
      @ticket.is_waiting_for_parts = true
      if @ticket.status is :in_progress { @ticket.status = :approved }
    }
    :receive_parts => @ticket.is_waiting_for_parts = false
    :finish => @ticket.advance(from: :in_progress, to: :finished)
    :cancel => @ticket.status = :canceled
    :make_offer(terms) => @make_offer(terms)
    :withdraw_offer(id) => @end_offer(id, :withdrawn)
    :correct_email(email, mechanic) => @correct_email(email, mechanic, now)
  }
}

// Whoever approved at the old address may have been a stranger, so the new one has to be asked.
fn Repair.correct_email(edit self, email: Str, mechanic: Str, now: Moment) {
  if email == @ticket.email { return }
  change = AddressChange { from_email: @ticket.email, to_email: email, mechanic, changed_at: now }
  maps.add(edit @address_changes, change)
  @ticket.email = email
  @ticket.corrections += 1
  @ticket.approved_cents = @last_approved_cents()
  if @ticket.status.is_authorized { @ticket.status = :quoted }
}

fn add_line(edit lines: Map<Int, Line>, line: Line) {
  claim lines.get(storage_id) == (old lines).get(storage_id)

  maps.add(edit lines, line)
}

fn Ticket.advance(edit self, from: Status, to: Status) {
  if @status != from { fail Refusal.wrong_status(@status) }
  @status = to
}

fn Repair.take_answer(edit self, email: Str, answer: Answer, now: Moment) {
  match answer {
    :approve(shown_cents) => {
      @ticket.check_awaits_answer(shown_cents)
      @approve_estimate(email, now)
    }
    :decline(shown_cents) => {
      @ticket.check_awaits_answer(shown_cents)
      @ticket.status = :declined
    }
    :accept_offer(id, shown_cents) => {
      @accept_offer(id, shown_cents)
      @approve_estimate(email, now)
    }
    :reject_offer(id) => @end_offer(id, :rejected)
  }
}

fn Ticket.check_awaits_answer(self, shown_cents: Int) {
  if not @status.awaits_answer { fail Refusal.wrong_status(@status) }
  if shown_cents != @estimate_cents { fail Refusal.total_changed }
}

fn Repair.approve_estimate(edit self, email: Str, now: Moment) {
  total_cents = @ticket.estimate_cents
  @approvals[@approvals.size + 1] = Approval { email, total_cents, approved_at: now }
  @ticket.approved_cents = total_cents
  if @ticket.status.awaits_answer { @ticket.status = :approved }
}

fn Repair.storage_days(self) -> Int { @lines.get(storage_id)?.quantity else 0 }

// A day that the ticket has no room for mustn't hold up the work that would end its wait.
fn Repair.can_add_storage_day(self, now: Moment) -> Bool {
  @ticket.next_storage_at is some(due)
    and due <= now
    and Quantity.of(@storage_days() + 1) is not none
    and Total.of(@ticket.estimate_cents + @ticket.storage_cents_per_day) is not none
}

fn Repair.add_storage_day(edit self, now: Moment) {
  due = @ticket.next_storage_at else fail Refusal.storage_not_due
  if now < due or @ticket.status.is_closed { fail Refusal.storage_not_due }

  @lines[storage_id] = Line {
    kind: :storage,
    description: "Storage days",
    quantity: Quantity.of(@storage_days() + 1) else fail Refusal.estimate_too_large,
    unit_cents: @ticket.storage_cents_per_day,
  }

  @ticket.next_storage_at = due + 24h
  @reprice()
}

// What the storage days that are due will add to the estimate, before any other change is made.
pub fn storage_due_cents(ticket: Ticket, take lines: Map<Int, Line>, now: Moment) -> Int {
  var repair = Repair { ticket, lines }
  while repair.can_add_storage_day(now) {
    repair.add_storage_day(now) catch _ { panic("a day that's due and fits can be added") }
    repair.ticket.update_wait(now)
  }

  repair.ticket.estimate_cents - ticket.estimate_cents
}

fn Ticket.update_wait(edit self, now: Moment) {
  if @status.is_closed { @is_waiting_for_parts = false }
  @next_storage_at = if @accrues_storage() { @next_storage_at else (now + 24h) } else { none }
}

fn Repair.reprice(edit self) {
  sum = maps.sum(@lines, line => line.cents())
  @ticket.estimate_cents = Total.of(sum) else fail Refusal.estimate_too_large
  if @ticket.status.is_authorized and not @ticket.is_within_approval() { @ticket.status = :paused }
}
