// What's proved of every change to a ticket. The code is `Repair.carry_out`, in repair.stet.
part of repair

// Makes a change, and returns the mail that it calls for. If it fails, the repair may be left half
// changed, so the caller has to discard it.
pub fn Repair.apply(edit self, action: Action, now: Moment) -> Mailing {
  spec was = old self
  spec is_done = succeeds and was.is_valid()
  spec accepted = was.terms_to_accept(action)

  // ### What must always hold

  // A valid ticket stays valid: its estimate adds up, and its approvals, storage and offers are in
  // order.
  claim if is_done { @is_valid() }

  // No bike is worked on, or handed back, at over 110 percent of the last total that its owner
  // approved. This goes by the lines and the approvals, and not by the ticket's own totals.
  claim if is_done and @ticket.status is :in_progress | :finished {
    @approvals.get(@approvals.size) is some(last)
      and last.email == @ticket.email
      and 10 * maps.sum(@lines, line => line.quantity * line.unit_cents) <= 11 * last.total_cents
  }

  // ### Which actions are taken

  // A stranger's answer gets one refusal, whatever the ticket's status, total and offers are.
  claim if action is :answer(email, _) and email != was.ticket.email { fails :not_their_ticket }

  // A total is answered just when that's awaited, from the ticket's address, for its exact
  // estimate.
  claim if action is :answer(email, :approve(shown_cents) | :decline(shown_cents)) {
    succeeds
      == (was.ticket.status is :quoted | :paused
        and email == was.ticket.email
        and shown_cents == was.ticket.estimate_cents)
  }

  // An offer is answered just when it's open, and from the ticket's address. Accepting also takes
  // the exact total that would result, and room for it.
  claim if was.is_valid() and action is :answer(email, :accept_offer(id, shown_cents)) {
    succeeds
      == (was.allows_answer_to_offer(email, id, now)
        and accepted is some(terms)
        and was.has_room_for_all(terms)
        and shown_cents == was.ticket.estimate_cents + terms.rise(was.lines))
  }

  claim if was.is_valid() and action is :answer(email, :reject_offer(id)) {
    succeeds == was.allows_answer_to_offer(email, id, now)
  }

  // A mechanic's work is done just when it's allowed, and a storage day is added just when it's
  // owed.
  claim if was.is_valid() and action is :work(work) {
    succeeds == (was.allows(work) and not was.owes_storage(now))
  }

  claim if was.is_valid() and action is :add_storage_day { succeeds == was.owes_storage(now) }

  // A closed ticket takes no more changes.
  claim if was.ticket.status is :finished | :declined | :canceled { fails }

  // ### The lines and the estimate

  // An action leaves every line as it was, apart from those that it or its offer names.
  claim every id: Int {
    if succeeds
        and was.lines.has(id)
        and not action.names_line(id)
        and not (accepted is some(terms) and terms.replaces.has(id)) {
      @lines.get(id) == was.lines.get(id)
    }
  }

  // No line appears, other than the one that a mechanic adds, the one for storage, or those of
  // the offer that's accepted.
  claim every id: Int {
    if succeeds and not was.lines.has(id) and @lines.get(id) is some(added) {
      if id == storage_id {
        action is :add_storage_day
      } else {
        action == :work(:add_line(added)) or (accepted is some(terms) and terms.lines.has(added))
      }
    }
  }

  // A line is added once, replaced or removed, and the estimate moves by just that much.
  claim if is_done {
    spec rise = @ticket.estimate_cents - was.ticket.estimate_cents
    match action {
      :work(:add_line(line)) =>
        @lines.size == was.lines.size + 1 and rise == line.quantity * line.unit_cents
      :work(:replace_line(id, line)) => was.lines.get(id) is some(replaced)
        and @lines.get(id) == line
        and rise == line.quantity * line.unit_cents - replaced.quantity * replaced.unit_cents
      :work(:remove_line(id)) => was.lines.get(id) is some(removed)
        and not @lines.has(id)
        and rise == -removed.quantity * removed.unit_cents
      :add_storage_day => rise == was.ticket.storage_cents_per_day
      _ if accepted is some(terms) => terms.replaces.all(id => not @lines.has(id))
        and @lines.size == was.lines.size + terms.lines.size - terms.replaces.size
        and rise == terms.rise(was.lines)
      else => rise == 0
    }
  }

  // ### The status

  // Apart from a pause, the status is the one that was asked for.
  claim if is_done {
    @ticket.status == action.status_after(was.ticket)
      or (@ticket.status is :paused and was.ticket.status is :approved | :in_progress)
  }

  // Work on an approved ticket pauses it just when the estimate goes over 110 percent.
  claim if is_done
      and was.ticket.status is :approved | :in_progress
      and accepted is none
      and was.ticket.approved_cents is some(approved) {
    (@ticket.status is :paused) == (10 * @ticket.estimate_cents > 11 * approved)
  }

  // Only an answer to the total, an accepted offer or a cancellation ends the wait for an answer.
  claim if is_done
      and was.ticket.status is :quoted | :paused
      and accepted is none
      and action is not :answer(_, :approve(_) | :decline(_)) | :work(:cancel) {
    @ticket.status == was.ticket.status
  }

  // An approval leaves the ticket approved, and so does an accepted offer, unless work is going on.
  claim if is_done and action is :answer(_, :approve(_)) { @ticket.status is :approved }
  claim if is_done and action is :answer(_, :accept_offer(_, _)) {
    @ticket.status is :approved | :in_progress
  }

  // Only an answer declines a ticket.
  claim if is_done {
    (@ticket.status is :declined) == (action is :answer(_, :decline(_)))
  }

  // Nobody inherits another address's go-ahead.
  claim if is_done and @ticket.email != was.ticket.email {
    @ticket.status is :draft | :quoted | :paused
  }

  // ### Approvals

  // An approval records who gave it, when, and the total that was shown. Nothing else adds one.
  claim if is_done {
    if action is :answer(email, :approve(shown_cents) | :accept_offer(_, shown_cents)) {
      @ticket.estimate_cents == shown_cents
        and @approvals.size == was.approvals.size + 1
        and @approvals.get(@approvals.size) is some(added)
        and added.email == email
        and added.approved_at == now
        and added.total_cents == shown_cents
    } else {
      @approvals.size == was.approvals.size
    }
  }

  // No approval is ever changed or removed.
  claim every number: Int {
    if is_done and was.approvals.get(number) is some(approval) {
      @approvals.get(number) == some(approval)
    }
  }

  // ### Waiting for parts, and storage

  // A wait for parts lasts until they arrive or the ticket is closed, and no work is done in it.
  claim if is_done {
    @ticket.is_waiting_for_parts
      == (@ticket.status is not :finished | :declined | :canceled
        and action is not :work(:receive_parts)
        and (was.ticket.is_waiting_for_parts or action is :work(:wait_for_parts)))
  }

  claim if is_done and (was.ticket.is_waiting_for_parts or @ticket.is_waiting_for_parts) {
    @ticket.status is not :in_progress | :finished
  }

  // Storage runs just while an approved ticket waits, unless it's free. The first day is due 24
  // hours after that begins or resumes, and only adding a day moves the time.
  claim if is_done {
    if @ticket.status is not :approved
        or not @ticket.is_waiting_for_parts
        or @ticket.storage_cents_per_day == 0 {
      @ticket.next_storage_at is none
    } else if was.ticket.status is not :approved or not was.ticket.is_waiting_for_parts {
      @ticket.next_storage_at == now + 24h
    } else if action is not :add_storage_day {
      @ticket.next_storage_at == was.ticket.next_storage_at
    } else {
      @ticket.next_storage_at is not none
    }
  }

  // A storage day is only added once it's due, to an approved ticket that's waiting for parts. It
  // costs the ticket's daily price, and the next is due no sooner than a day after it.
  claim if is_done and action is :add_storage_day {
    was.ticket.status is :approved
      and was.ticket.is_waiting_for_parts
      and @ticket.estimate_cents == was.ticket.estimate_cents + was.ticket.storage_cents_per_day
      and was.ticket.next_storage_at is some(due)
      and due <= now
      and (@ticket.next_storage_at is none or @ticket.next_storage_at == due + 24h)
      and @lines.get(storage_id) is some(days)
      and days.kind is :storage
      and days.quantity == (was.lines.get(storage_id)?.quantity else 0) + 1
      and days.unit_cents == was.ticket.storage_cents_per_day
  }

  // No day is lost, however late the job is. Once one is due, the ticket's next change adds it.
  claim if is_done and was.owes_storage(now) {
    @lines.get(storage_id) is some(days)
      and days.quantity == (was.lines.get(storage_id)?.quantity else 0) + 1
  }

  // A ticket keeps the storage price that it was taken in at.
  claim @ticket.storage_cents_per_day == was.ticket.storage_cents_per_day

  // ### Offers

  // No offer appears, other than the one that a mechanic makes, which is open.
  claim if succeeds {
    @offers.size == was.offers.size + if action is :work(:make_offer(_)) { 1 } else { 0 }
  }

  claim every id: Int {
    if succeeds and not was.offers.has(id) and @offers.get(id) is some(made) {
      action is :work(:make_offer(terms))
        and identical(made.terms.value, terms)
        and made.status is :open
    }
  }

  // An offer that isn't accepted costs nothing, and neither stops nor starts the work.
  claim if is_done
      and action is :work(:make_offer(_) | :withdraw_offer(_)) | :answer(_, :reject_offer(_)) {
    identical(self, Repair { ..was, offers: @offers })
  }

  // Accepting an offer adds each of its lines once.
  claim every like: Line {
    if is_done and accepted is some(terms) {
      copies(@lines, like) == copies(was.lines, like) + terms.more_copies(was.lines, like)
    }
  }

  // An open offer ends just when it's answered or withdrawn, or has to lapse.
  claim every id: Int {
    if is_done and was.offers.get(id) is some(before) and before.status is :open {
      @offers.get(id)?.status == @offer_status_after(action, id, before.terms.value)
    }
  }

  // No offer is ever edited or removed, and one that has ended stays as it is.
  claim every id: Int {
    if succeeds and was.offers.get(id) is some(before) {
      @offers.get(id) is some(after)
        and identical(after.terms, before.terms)
        and (before.status is :open or after.status == before.status)
    }
  }

  // ### Corrections

  // Only a correction changes the address, and each change is counted.
  claim if succeeds {
    @ticket.email
      == if action is :work(:correct_email(email, _)) { email } else { was.ticket.email }
  }

  claim if succeeds {
    @ticket.corrections
      == was.ticket.corrections + if @ticket.email != was.ticket.email { 1 } else { 0 }
  }

  // Each change of address is recorded once, with both addresses, who made it and when. Nothing
  // else adds to that record.
  claim if succeeds {
    @address_changes.size
      == was.address_changes.size + if @ticket.email != was.ticket.email { 1 } else { 0 }
  }

  claim every id: Int {
    if succeeds and not was.address_changes.has(id) and @address_changes.get(id) is some(added) {
      action is :work(:correct_email(_, mechanic))
        and added.from_email == was.ticket.email
        and added.to_email == @ticket.email
        and added.mechanic == mechanic
        and added.changed_at == now
    }
  }

  // No entry in it is ever changed or removed.
  claim every id: Int {
    if succeeds and was.address_changes.has(id) {
      @address_changes.get(id) == was.address_changes.get(id)
    }
  }

  // A correction leaves the lines, the estimate, the approvals and the offers as they were.
  claim if is_done and action is :work(:correct_email(_, _)) {
    identical(self, Repair { ..was, ticket: @ticket, address_changes: @address_changes })
      and @ticket.estimate_cents == was.ticket.estimate_cents
  }

  // Giving the address that it has changes nothing at all.
  claim if is_done and action is :work(:correct_email(email, _)) and email == was.ticket.email {
    identical(self, was)
  }

  // ### Mail

  // The customer is asked just when there's a new question: a quote, a pause, or another total.
  // Any question is new to a new address.
  claim if succeeds {
    result.of_total
      == (@ticket.status is :quoted | :paused
        and (@ticket.status != was.ticket.status
          or @ticket.estimate_cents != was.ticket.estimate_cents
          or @ticket.email != was.ticket.email))
  }

  // A new offer is mailed, and a new address is mailed each offer that's open.
  claim if succeeds {
    (result.of_offers is :newest) == (action is :work(:make_offer(_)))
  }

  claim if succeeds {
    (result.of_offers is :all_open) == (@ticket.email != was.ticket.email)
  }

  @carry_out(action, now)
}

// ## What the claims expect of each action

// These take their limits from NOTES.md and not from the code, so that a slip in one is noticed.
spec fn Repair.has_room_for(self, more_cents: Int) -> Bool {
  @ticket.estimate_cents + more_cents <= 1_000_000_000_000
}

spec fn Repair.allows(self, work: Work) -> Bool {
  @ticket.status is not :finished | :declined | :canceled and match work {
    :add_line(line) => line.kind is :labor | :part
      and maps.count(@lines, other => other.kind is not :storage) < 200
      and @has_room_for(line.quantity * line.unit_cents)
    :replace_line(id, line) => line.kind is :labor | :part
      and @lines.get(id) is some(replaced)
      and replaced.kind is :labor | :part
      and @has_room_for(line.quantity * line.unit_cents - replaced.quantity * replaced.unit_cents)
    :remove_line(id) => @lines.has(id)
    :quote => @ticket.status is :draft
    :start => @ticket.status is :approved and not @ticket.is_waiting_for_parts
    :finish => @ticket.status is :in_progress
    :make_offer(terms) => @ticket.status is not :draft
      and @offers.size < 50
      and terms.lines.all(line => line.kind is :labor | :part)
      and terms.replaces.all(id => @lines.get(id) is some(line) and line.kind is :labor | :part)
      and @has_room_for_all(terms)
    :withdraw_offer(id) => @offers.get(id) is some(offer) and offer.status is :open
    :wait_for_parts | :receive_parts | :cancel | :correct_email(_, _) => true
  }
}

spec fn Repair.owes_storage(self, now: Moment) -> Bool {
  @ticket.next_storage_at is some(due)
    and due <= now
    and (@lines.get(storage_id)?.quantity else 0) < 100_000
    and @has_room_for(@ticket.storage_cents_per_day)
}

spec fn Action.status_after(self, ticket: Ticket) -> Status {
  status = ticket.status
  match self {
    :answer(_, :approve(_)) => :approved
    :answer(_, :decline(_)) => :declined
    :answer(_, :accept_offer(_, _)) if status is :quoted | :paused => :approved
    :work(:quote) => :quoted
    :work(:start) => :in_progress
    :work(:wait_for_parts) if status is :in_progress => :approved
    :work(:finish) => :finished
    :work(:cancel) => :canceled
    :work(:correct_email(email, _))
      if email != ticket.email and status is :approved | :in_progress => :quoted
    else => status
  }
}

spec fn Action.names_line(self, id: Int) -> Bool {
  match self {
    :work(:replace_line(named, _) | :remove_line(named)) => id == named
    :add_storage_day => id == storage_id
    else => false
  }
}
