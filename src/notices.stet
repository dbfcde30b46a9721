// Mail that asks a customer to approve or decline a total, or to answer an offer.
import error
import json { Json }
import smtp
import server/db { Tx }
import server/jobs
import server/jobs_sql
import server/mail
import ./access
import ./outbox { Outbox }
import ./views { LineView, OfferView, TicketView }

// `corrections` is the ticket's count when the job was queued. A correction queues all of the mail
// afresh, so an earlier job has nothing to do. It doesn't remove those, since that would conflict
// with each try.
data Notice { ticket_id: Int, total_cents: Int, corrections: Int = 0 }
Notice is Json { is_saved = true }

// A job that an older build queued is for a ticket that was never corrected.
expect json.decode<Notice>(`{"ticket_id":1,"total_cents":5}`).corrections == 0
expect json.decode<OfferNotice>(`{"ticket_id":1,"offer_id":5}`).corrections == 0

// Each job's owner is its ticket's id.
data Notices {}

Notices is jobs_sql.Queue<Text> {
  name = "notices"
  Value = Notice
}

// The job is saved with the change that calls for it, so neither is kept without the other.
pub fn queue(edit tx: Tx, ticket_id: Int, total_cents: Int, corrections: Int) {
  claim if succeeds { jobs_sql.Queue.add returned _ }

  Notices {}.add(edit tx, "{ticket_id}", Notice { ticket_id, total_cents, corrections })
}

// A ticket can wait a long time for its customer, so a late mail is still of use.
const keep_trying_for = 720h
const options = jobs.Options { give_up: :after(keep_trying_for), max_concurrent_per_owner: 1 }

pub fn deliver(mailer: Outbox, shop_url: Str) {
  Notices {}.run_calls(
    :one_peer,
    (_: Text, job: jobs.Job<Notice>) => send(mailer, shop_url, job),
    options,
  )
}

fn send(mailer: Outbox, shop_url: Str, job: jobs.Job<Notice>) {
  // Only this job's ticket is mailed, to its own address, and only if it awaited this job's total.
  claim before wording(view, _) {
    any views.find(_, _, id) returned some(found) {
      id == job.value.ticket_id
        and identical(found, view)
        and view.summary.value.status is :quoted | :paused
        and view.summary.value.estimate_cents == job.value.total_cents
    }
  }

  claim before Outbox.send_if(_, to, _, text, _, _) {
    any wording(view, _) returned written {
      written == text and smtp.Address.parse(view.summary.value.email) == to
    }
  }

  // The job only succeeds if the relay has taken the mail, or the ticket has moved on, been
  // corrected or gone.
  claim if succeeds {
    mail.try_send_smtp_if returned :done(_) or any views.find(_, _, id) returned found {
      id == job.value.ticket_id
        and not (found is some(view)
          and view.corrections == job.value.corrections
          and view.summary.value.status is :quoted | :paused
          and view.summary.value.estimate_cents == job.value.total_cents)
    }
  }

  // A notice is never handed over in a way that can't be withdrawn while the relay is slow.
  claim never uses mail.try_send_smtp

  // It isn't tried again if there's nothing to mail.
  claim if fails {
    not db.snapshot<TicketView?> returned _ or Outbox.send_if called
  }

  view = find_unanswered(job.value) else return
  ticket = view.summary.value
  subject = "Please approve {money(ticket.estimate_cents)} for bike repair {ticket.id}"
  text = wording(view, shop_url)

  // If this withdraws the mail, the job's next try looks at the ticket afresh.
  verdict = mailer.send_if(recipient(view), subject, text, job.idempotency_key, () => {
    // At the last moment, the ticket still has the address that this mail is going to.
    claim if succeeds and result {
      any views.find(_, _, id) returned some(found) {
        id == job.value.ticket_id and found.summary.value.email == ticket.email
      }
    }

    find_unanswered(job.value) is some(latest) and latest.summary.value.email == ticket.email
  })

  retry_unless_sent(verdict, ticket.id, job.added_at)
}

fn recipient(view: TicketView) -> smtp.Address {
  smtp.Address.parse(view.summary.value.email)
    else panic("an address is checked before it's stored")
}

fn retry_unless_sent(verdict: error.Verdict<Text>, ticket_id: Int, queued_at: Moment) {
  // A full mailbox or a sending limit can look just like a bad address.
  if verdict is :give_up(refusal, _) and Clock.now() < queued_at + keep_trying_for {
    Log.line("the mail for ticket {ticket_id} will be tried again in 6 hours: {refusal}")
    fail jobs.again_in(6h)
  }

  jobs.require_sent(verdict)
}

// It's none if the ticket has been settled or erased, or if a later job has a new total or address.
fn find_unanswered(notice: Notice) -> TicketView? {
  view = try db.snapshot(tx => views.find(edit tx, access.visible_to_notices(), notice.ticket_id))
  ticket = view.summary.value
  if not ticket.status.awaits_answer or ticket.estimate_cents != notice.total_cents { return none }
  if view.corrections != notice.corrections { return none }
  view
}

fn wording(view: TicketView, shop_url: Str) -> Text {
  ticket = view.summary.value
  total = money(ticket.estimate_cents)
  opening = if ticket.approved_cents is some(approved) {
    "Work on your bike is paused. You last approved {money(approved)}, and the estimate is now {total}."
  } else {
    "Our estimate for your bike is {total}."
  }

  storage = if view.storage_cents_per_day > 0 {
    " Once you approve, each day of waiting for parts adds {money(view.storage_cents_per_day)} for storage."
  } else {
    ""
  }

  """
    {opening}{storage}

    Ticket {ticket.id}: {ticket.bike}
    {listed(view.lines)}

    We won't do any work until you approve that total. To approve or decline it, confirm this address at
    {shop_url}
    """
}

// ## Offers

data OfferNotice { ticket_id: Int, offer_id: Int, corrections: Int = 0 }
OfferNotice is Json { is_saved = true }

// These have a queue of their own, so that a ticket's offers never hold up the mail for its pause.
data OfferNotices {}

OfferNotices is jobs_sql.Queue<Text> {
  name = "offer_notices"
  Value = OfferNotice
}

pub fn queue_offer(edit tx: Tx, ticket_id: Int, offer_id: Int, corrections: Int) {
  claim if succeeds { jobs_sql.Queue.add returned _ }

  OfferNotices {}.add(edit tx, "{ticket_id}", OfferNotice { ticket_id, offer_id, corrections })
}

pub fn deliver_offers(mailer: Outbox, shop_url: Str) {
  OfferNotices {}.run_calls(
    :one_peer,
    (_: Text, job: jobs.Job<OfferNotice>) => send_offer(mailer, shop_url, job),
    options,
  )
}

fn send_offer(mailer: Outbox, shop_url: Str, job: jobs.Job<OfferNotice>) {
  // Only this job's offer is mailed, to its ticket's own address, and only if it was open.
  claim before offer_wording(view, offer, _, _) {
    any views.find(_, _, id) returned some(found) {
      id == job.value.ticket_id
        and identical(found, view)
        and view.offers.any(made => identical(made, offer))
        and offer.id == job.value.offer_id
        and offer.status is :open
    }
  }

  claim before Outbox.send_if(_, to, _, text, _, _) {
    any offer_wording(view, _, _, _) returned written {
      written == text and smtp.Address.parse(view.summary.value.email) == to
    }
  }

  // The job only succeeds if the relay has taken the mail, the offer has ended or is gone, or its
  // ticket has been corrected.
  claim if succeeds {
    mail.try_send_smtp_if returned :done(_) or any views.find(_, _, id) returned found {
      id == job.value.ticket_id
        and not (found is some(view)
          and view.corrections == job.value.corrections
          and view.offers.any(made => made.id == job.value.offer_id and made.status is :open))
    }
  }

  claim never uses mail.try_send_smtp

  (view, offer, storage_due) = find_open(job.value) else return
  subject = "An offer for bike repair {job.value.ticket_id}"
  text = offer_wording(view, offer, storage_due, shop_url)
  verdict = mailer.send_if(recipient(view), subject, text, job.idempotency_key, () => {
    claim if succeeds and result {
      any views.find(_, _, id) returned some(found) {
        id == job.value.ticket_id and found.summary.value.email == view.summary.value.email
      }
    }

    find_open(job.value) is some((latest, _, _))
      and latest.summary.value.email == view.summary.value.email
  })

  retry_unless_sent(verdict, job.value.ticket_id, job.added_at)
}

// Also returns the price of the storage days that are due. It's none if the offer has ended, its
// ticket has been erased, or a later job has a new address.
fn find_open(notice: OfferNotice) -> (TicketView, OfferView, Int)? {
  (view, storage_due) = try db.snapshot(tx => {
    visible = access.visible_to_notices()
    found = try views.find(edit tx, visible, notice.ticket_id)
    some((found, views.storage_due_cents(edit tx, visible, notice.ticket_id)))
  })

  if view.corrections != notice.corrections { return none }
  offer = try view.offers.first_where(made => made.id == notice.offer_id and made.status is :open)
  (view, offer, storage_due)
}

fn offer_wording(view: TicketView, offer: OfferView, storage_due: Int, shop_url: Str) -> Text {
  ticket = view.summary.value
  total_cents = offer.total_if_accepted_cents else panic("an open offer has a total")
  replaced = view.lines.filter(line => line.id is some(id) and offer.replaces.has(id))
  instead = if replaced.is_empty() { "" } else { "\nIn place of:\n{listed(replaced)}" }
  last_approval = if ticket.approved_cents is some(approved) {
    " You last approved {money(approved)}."
  } else {
    ""
  }

  // Accepting would first add the storage days that are due, and approve them too.
  to_approve = money(total_cents + storage_due)

  """
    Ticket {ticket.id}: {ticket.bike}
    We have an offer for you: {offer.reason}

    We would add:
    {listed(offer.lines)}{instead}

    It costs {difference(total_cents - ticket.estimate_cents)}. Accepting it approves the whole new total for the repair. Saying no doesn't cancel the repair.

    The total if accepted is {to_approve} for now, and may still move.{last_approval}

    To see that total, and accept or reject the offer, confirm this address at
    {shop_url}
    """
}

// ## Amounts

fn listed(lines: [LineView]) -> Text {
  lines
    .map(line => {
      "- {line.description}: {line.quantity} x {money(line.unit_cents)} = {money(line.total_cents)}"
    })
    .join("\n")
}

fn difference(cents: Int) -> Text {
  if cents == 0 { return "the same" }
  if cents > 0 { "{money(cents)} more" } else { "{money(-cents)} less" }
}

expect difference(9_000) == "90.00 more"
expect difference(-5) == "0.05 less"
expect difference(0) == "the same"

fn money(cents: Int) -> Text { "{(cents / 100).with_commas()}.{(cents % 100).zero_pad(2)}" }

expect money(0) == "0.00"
expect money(123_405) == "1,234.05"
