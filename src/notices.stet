// Mail that asks a customer to approve or decline a total, or to answer an offer.
import error
import json { Json }
import smtp
import sql { Row }
import server/db { Tx }
import server/jobs
import server/jobs_sql
import server/mail
import ./access
import ./outbox { Outbox }
import ./repair { Ticket }
import ./rows
import ./wording { Facts, Letter }

// `corrections` is the ticket's count when the job was queued. A correction queues all of the mail
// afresh, so an earlier job has nothing to do. It doesn't remove those, since that would conflict
// with each try.
data Notice { ticket_id: Int, total_cents: Int, corrections: Int = 0 }
Notice is Json { is_saved = true }

// A job that an older build queued is for a ticket that was never corrected.
expect json.decode<Notice>(`{"ticket_id":1,"total_cents":5}`).corrections == 0
expect json.decode<OfferNotice>(`{"ticket_id":1,"offer_id":5}`).corrections == 0

// Each job's owner is its ticket's id.
data Notices {}

Notices is jobs_sql.Queue<Text> {
  name = "notices"
  Value = Notice
}

// The job is saved with the change that calls for it, so neither is kept without the other.
pub fn queue(edit tx: Tx, ticket_id: Int, total_cents: Int, corrections: Int) {
  claim if succeeds { jobs_sql.Queue.add returned _ }

  Notices {}.add(edit tx, "{ticket_id}", Notice { ticket_id, total_cents, corrections })
}

// A ticket can wait a long time for its customer, so a late mail is still of use.
const keep_trying_for = 720h
const options = jobs.Options { give_up: :after(keep_trying_for), max_concurrent_per_owner: 1 }

pub fn deliver(mailer: Outbox, shop_url: Str) {
  Notices {}.run_calls(
    :one_peer,
    (_: Text, job: jobs.Job<Notice>) => send(mailer, shop_url, job),
    options,
  )
}

fn send(mailer: Outbox, shop_url: Str, job: jobs.Job<Notice>) {
  // Only this job's ticket is mailed, to its own address, and only if it awaited this job's total.
  claim before wording.of_total(facts, _) {
    any find(_, id) returned some(found) {
      id == job.value.ticket_id
        and identical(found, facts)
        and facts.ticket.status is :quoted | :paused
        and facts.ticket.estimate_cents == job.value.total_cents
    }
  }

  claim before Outbox.send_if(_, to, _, text, _, _) {
    any wording.of_total(facts, _) returned written {
      written.text == text and smtp.Address.parse(facts.ticket.email) == to
    }
  }

  // The job only succeeds if the relay has taken the mail, or the ticket has moved on, been
  // corrected or gone.
  claim if succeeds {
    mail.try_send_smtp_if returned :done(_) or any find(_, id) returned found {
      id == job.value.ticket_id
        and not (found is some(facts)
          and facts.ticket.corrections == job.value.corrections
          and facts.ticket.status is :quoted | :paused
          and facts.ticket.estimate_cents == job.value.total_cents)
    }
  }

  // A notice is never handed over in a way that can't be withdrawn while the relay is slow.
  claim never uses mail.try_send_smtp

  // It isn't tried again if there's nothing to mail.
  claim if fails { not db.snapshot<Facts?> returned _ or Outbox.send_if called }

  facts = find_unanswered(job.value) else return
  Letter { subject, text } = wording.of_total(facts, shop_url)

  // If this withdraws the mail, the job's next try looks at the ticket afresh.
  verdict = mailer.send_if(recipient(facts), subject, text, job.idempotency_key, () => {
    // At the last moment, the ticket still has the address that this mail is going to.
    claim if succeeds and result {
      any find(_, id) returned some(found) {
        id == job.value.ticket_id and found.ticket.email == facts.ticket.email
      }
    }

    find_unanswered(job.value) is some(latest) and latest.ticket.email == facts.ticket.email
  })

  retry_unless_sent(verdict, job.value.ticket_id, job.added_at)
}

fn recipient(facts: Facts) -> smtp.Address {
  smtp.Address.parse(facts.ticket.email) else panic("an address is checked before it's stored")
}

fn retry_unless_sent(verdict: error.Verdict<Text>, ticket_id: Int, queued_at: Moment) {
  // A full mailbox or a sending limit can look just like a bad address.
  if verdict is :give_up(refusal, _) and Clock.now() < queued_at + keep_trying_for {
    Log.line("the mail for ticket {ticket_id} will be tried again in 6 hours: {refusal}")
    fail jobs.again_in(6h)
  }

  jobs.require_sent(verdict)
}

// It's none if the ticket has been settled or erased, or if a later job has a new total or address.
fn find_unanswered(notice: Notice) -> Facts? {
  facts = try db.snapshot(tx => find(edit tx, notice.ticket_id))
  ticket = facts.ticket
  if not ticket.status.awaits_answer or ticket.estimate_cents != notice.total_cents { return none }
  if facts.ticket.corrections != notice.corrections { return none }
  facts
}

data TicketRow is Row { id: Int, bike: Text, ticket: Ticket }

// It's none if the ticket has been erased.
fn find(edit tx: Tx, id: Int) -> Facts? {
  // These hold the addresses that the ticket once had.
  claim never uses access.Visible.approvals
  claim never uses access.Visible.address_changes

  visible = access.visible_to_notices()
  row = try tx.find<TicketRow>(visible.tickets, id)
  lines = rows.lines(edit tx, visible, id)
  offers = rows.offers(edit tx, visible, id)
  Facts { id, bike: row.bike, ticket: row.ticket, lines, offers }
}

// ## Offers

data OfferNotice { ticket_id: Int, offer_id: Int, corrections: Int = 0 }
OfferNotice is Json { is_saved = true }

// These have a queue of their own, so that a ticket's offers never hold up the mail for its pause.
data OfferNotices {}

OfferNotices is jobs_sql.Queue<Text> {
  name = "offer_notices"
  Value = OfferNotice
}

pub fn queue_offer(edit tx: Tx, ticket_id: Int, offer_id: Int, corrections: Int) {
  claim if succeeds { jobs_sql.Queue.add returned _ }

  OfferNotices {}.add(edit tx, "{ticket_id}", OfferNotice { ticket_id, offer_id, corrections })
}

pub fn deliver_offers(mailer: Outbox, shop_url: Str) {
  OfferNotices {}.run_calls(
    :one_peer,
    (_: Text, job: jobs.Job<OfferNotice>) => send_offer(mailer, shop_url, job),
    options,
  )
}

fn send_offer(mailer: Outbox, shop_url: Str, job: jobs.Job<OfferNotice>) {
  // Only this job's offer is mailed, to its ticket's own address, and only if it was open.
  claim before wording.of_offer(facts, terms, _, _) {
    any find(_, id) returned some(found) {
      id == job.value.ticket_id
        and identical(found, facts)
        and facts.offers.get(job.value.offer_id) is some(offer)
        and identical(offer.terms.value, terms)
        and offer.status is :open
    }
  }

  claim before Outbox.send_if(_, to, _, text, _, _) {
    any wording.of_offer(facts, _, _, _) returned written {
      written.text == text and smtp.Address.parse(facts.ticket.email) == to
    }
  }

  // The job only succeeds if the relay has taken the mail, the offer has ended or is gone, or its
  // ticket has been corrected.
  claim if succeeds {
    mail.try_send_smtp_if returned :done(_) or any find(_, id) returned found {
      id == job.value.ticket_id
        and not (found is some(facts)
          and facts.ticket.corrections == job.value.corrections
          and facts.offers.get(job.value.offer_id)?.status is :open)
    }
  }

  claim never uses mail.try_send_smtp

  facts = find_open(job.value) else return
  terms = facts.offers[job.value.offer_id].terms.value
  Letter { subject, text } = wording.of_offer(facts, terms, Clock.now(), shop_url)
  verdict = mailer.send_if(recipient(facts), subject, text, job.idempotency_key, () => {
    claim if succeeds and result {
      any find(_, id) returned some(found) {
        id == job.value.ticket_id and found.ticket.email == facts.ticket.email
      }
    }

    find_open(job.value) is some(latest) and latest.ticket.email == facts.ticket.email
  })

  retry_unless_sent(verdict, job.value.ticket_id, job.added_at)
}

// It's none if the offer has ended, its ticket has been erased, or a later job has a new address.
fn find_open(notice: OfferNotice) -> Facts? {
  facts = try db.snapshot(tx => find(edit tx, notice.ticket_id))
  if facts.offers.get(notice.offer_id)?.status is not :open { return none }
  if facts.ticket.corrections != notice.corrections { return none }
  facts
}
