// The job that mails a customer about a total or an offer that awaits their answer.
import error
import json { Json }
import smtp
import sql { Row }
import server/db { Tx }
import server/http
import server/jobs
import server/jobs_sql
import server/mail
import ./access
import ./outbox { Outbox }
import ./repair { Ticket, Topic }
import ./rows
import ./wording { Facts }

// `corrections` is the ticket's count when the notice was queued. A correction queues all of the
// mail afresh, so an earlier notice has nothing to do. It doesn't remove those, since that would
// conflict with each try.
pub data Notice { ticket_id: Int, topic: Topic, corrections: Int }

// ## The queues
// Offers have a queue of their own, so that they never hold up the mail for their ticket's pause.
// Jobs outlast an upgrade, so each queue has to keep its name and the form of its jobs.

trait Queued { notice(self) -> Notice }

data TotalNotice { ticket_id: Int, total_cents: Int, corrections: Int = 0 }
TotalNotice is Json { is_saved = true }

TotalNotice is Queued {
  fn notice(self) -> Notice {
    claim result.ticket_id == @ticket_id and result.corrections == @corrections
    claim result.topic == :total(@total_cents)

    Notice { ticket_id: @ticket_id, topic: :total(@total_cents), corrections: @corrections }
  }
}

data OfferNotice { ticket_id: Int, offer_id: Int, corrections: Int = 0 }
OfferNotice is Json { is_saved = true }

OfferNotice is Queued {
  fn notice(self) -> Notice {
    claim result.ticket_id == @ticket_id and result.corrections == @corrections
    claim result.topic == :offer(@offer_id)

    Notice { ticket_id: @ticket_id, topic: :offer(@offer_id), corrections: @corrections }
  }
}

// A job that an older build queued is for a ticket that was never corrected.
expect json.decode<TotalNotice>(`{"ticket_id":1,"total_cents":5}`).corrections == 0
expect json.decode<OfferNotice>(`{"ticket_id":1,"offer_id":5}`).corrections == 0

data TotalQueue {}

TotalQueue is jobs_sql.Queue<Text> {
  name = "notices"
  Value = TotalNotice
}

data OfferQueue {}

OfferQueue is jobs_sql.Queue<Text> {
  name = "offer_notices"
  Value = OfferNotice
}

// The job is saved with the change that calls for it, so neither is kept without the other.
pub fn queue(edit tx: Tx, notice: Notice) {
  claim if succeeds { jobs_sql.Queue.add returned _ }

  Notice { ticket_id, topic, corrections } = notice
  owner = "{ticket_id}"
  match topic {
    :total(total_cents) =>
      TotalQueue {}.add(edit tx, owner, TotalNotice { ticket_id, total_cents, corrections })
    :offer(offer_id) =>
      OfferQueue {}.add(edit tx, owner, OfferNotice { ticket_id, offer_id, corrections })
  }
}

// A ticket can wait a long time for its customer, so a late mail is still of use.
const keep_trying_for = 720h
const options = jobs.Options { give_up: :after(keep_trying_for), max_concurrent_per_owner: 1 }

pub fn add_jobs(edit router: http.Router<Text>, mailer: Outbox, shop_url: Str) {
  from mailer, shop_url

  router.background(() => deliver(TotalQueue {}, mailer, shop_url))
  router.background(() => deliver(OfferQueue {}, mailer, shop_url))
}

// Runs one queue's jobs until the server stops.
fn deliver<Q: jobs_sql.Queue<Text> of Queued>(waiting: Q, mailer: Outbox, shop_url: Str) {
  waiting.run_calls(:one_peer, (_: Text, job: jobs.Job<Q.Value>) => {
    try_to_send(mailer, shop_url, job.value.notice(), job.idempotency_key, job.added_at)
  }, options)
}

// ## One try at a mail

spec fn Notice.awaits_answer(self, facts: Facts) -> Bool {
  facts.ticket.corrections == @corrections and match @topic {
    :total(cents) =>
      facts.ticket.status is :quoted | :paused and facts.ticket.estimate_cents == cents
    :offer(id) => facts.offers.get(id) is some(offer) and offer.status is :open
  }
}

fn try_to_send(mailer: Outbox, shop_url: Str, notice: Notice, key: Str, queued_at: Moment) {
  // Only this notice's total or offer is mailed, and only if it awaited an answer.
  claim before wording.write(facts, topic, _, _) {
    topic == notice.topic and any find(_, id) returned some(found) {
      id == notice.ticket_id and identical(found, facts) and notice.awaits_answer(facts)
    }
  }

  // It goes to the ticket's own address.
  claim before Outbox.send_if(_, to, _, text, _, _) {
    any wording.write(facts, _, _, _) returned letter {
      letter.text == text and smtp.Address.parse(facts.ticket.email) == to
    }
  }

  // The job only succeeds if the relay has taken the mail, or it's no longer needed.
  claim if succeeds {
    mail.try_send_smtp_if returned :done(_) or any find(_, id) returned found {
      id == notice.ticket_id and not (found is some(facts) and notice.awaits_answer(facts))
    }
  }

  // A notice is never handed over in a way that can't be withdrawn while the relay is slow.
  claim never uses mail.try_send_smtp

  // It isn't tried again if there's nothing to mail.
  claim if fails { not db.snapshot<Facts?> returned _ or Outbox.send_if called }

  facts = find_unanswered(notice) else return
  email = facts.ticket.email
  to = smtp.Address.parse(email) else panic("an address is checked before it's stored")
  letter = wording.write(facts, notice.topic, Clock.now(), shop_url)

  // If this withdraws the mail, the job's next try looks at the ticket afresh.
  verdict = mailer.send_if(to, letter.subject, letter.text, key, () => {
    // At the last moment, the ticket still has the address that this mail is going to.
    claim if succeeds and result {
      any find(_, id) returned some(found) {
        id == notice.ticket_id and found.ticket.email == email
      }
    }

    find_unanswered(notice) is some(latest) and latest.ticket.email == email
  })

  retry_unless_sent(verdict, notice.ticket_id, queued_at)
}

fn retry_unless_sent(verdict: error.Verdict<Text>, ticket_id: Int, queued_at: Moment) {
  // A full mailbox or a sending limit can look just like a bad address.
  if verdict is :give_up(refusal, _) and Clock.now() < queued_at + keep_trying_for {
    Log.line("the mail for ticket {ticket_id} will be tried again in 6 hours: {refusal}")
    fail jobs.again_in(6h)
  }

  jobs.require_sent(verdict)
}

// It's none if the total or the offer has been settled, if the ticket has been erased, or if a
// later notice has a new total or address.
fn find_unanswered(notice: Notice) -> Facts? {
  facts = try db.snapshot(tx => find(edit tx, notice.ticket_id))
  ticket = facts.ticket
  is_unanswered = match notice.topic {
    :total(cents) => ticket.status.awaits_answer and ticket.estimate_cents == cents
    :offer(id) => facts.offers.get(id)?.status is :open
  }

  if is_unanswered and ticket.corrections == notice.corrections { facts } else { none }
}

data TicketRow is Row { id: Int, bike: Text, ticket: Ticket }

fn find(edit tx: Tx, id: Int) -> Facts? {
  // These hold the addresses that the ticket once had.
  claim never uses access.Visible.approvals
  claim never uses access.Visible.address_changes

  visible = access.visible_to_notices()
  row = try tx.find<TicketRow>(visible.tickets, id)
  lines = rows.lines(edit tx, visible, id)
  offers = rows.offers(edit tx, visible, id)
  Facts { id, bike: row.bike, ticket: row.ticket, lines, offers }
}
