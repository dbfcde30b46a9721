// Mail that asks a customer to approve or decline a total.
import json { Json }
import smtp
import server/db { Tx }
import server/jobs
import server/jobs_sql
import server/mail
import ./access
import ./outbox { Outbox }
import ./views { TicketView }

data Notice { ticket_id: Int, total_cents: Int }
Notice is Json { is_saved = true }

// Each job's owner is its ticket's id.
data Notices {}

Notices is jobs_sql.Queue<Text> {
  name = "notices"
  Value = Notice
}

// The job is saved with the change that calls for it, so neither is kept without the other.
pub fn queue(edit tx: Tx, ticket_id: Int, total_cents: Int) {
  claim if succeeds { jobs_sql.Queue.add returned _ }

  Notices {}.add(edit tx, "{ticket_id}", Notice { ticket_id, total_cents })
}

// A ticket can wait a long time for its customer, so a late mail is still of use.
const keep_trying_for = 720h

pub fn deliver(mailer: Outbox, shop_url: Str) {
  options = jobs.Options { give_up: :after(keep_trying_for), max_concurrent_per_owner: 1 }
  Notices {}.run_calls(
    :one_peer,
    (_: Text, job: jobs.Job<Notice>) => send(mailer, shop_url, job),
    options,
  )
}

fn send(mailer: Outbox, shop_url: Str, job: jobs.Job<Notice>) {
  // Only this job's ticket is mailed, to its own address, and only if it awaited this job's total.
  claim before wording(view, _) {
    any views.find(_, _, id) returned some(found) {
      id == job.value.ticket_id
        and identical(found, view)
        and view.summary.value.status is :quoted | :paused
        and view.summary.value.estimate_cents == job.value.total_cents
    }
  }

  claim before Outbox.send_if(_, to, _, text, _, _) {
    any wording(view, _) returned written {
      written == text and smtp.Address.parse(view.summary.value.email) == to
    }
  }

  // The job only succeeds if the relay has taken the mail, or the ticket has moved on or is gone.
  claim if succeeds {
    mail.try_send_smtp_if returned :done(_) or any views.find(_, _, id) returned found {
      id == job.value.ticket_id
        and not (found is some(view)
          and view.summary.value.status is :quoted | :paused
          and view.summary.value.estimate_cents == job.value.total_cents)
    }
  }

  // A notice is never handed over in a way that can't be withdrawn while the relay is slow.
  claim never uses mail.try_send_smtp

  // It isn't tried again if there's nothing to mail.
  claim if fails {
    not db.snapshot<TicketView?> returned _ or Outbox.send_if called
  }

  view = find_unanswered(job.value) else return
  ticket = view.summary.value
  to = smtp.Address.parse(ticket.email) else panic("an address is checked before it's stored")
  subject = "Please approve {money(ticket.estimate_cents)} for bike repair {ticket.id}"

  // If this withdraws the mail, the job's next try finds that it has nothing to do.
  verdict = mailer.send_if(to, subject, wording(view, shop_url), job.idempotency_key, () => {
    find_unanswered(job.value) is not none
  })

  // A full mailbox or a sending limit can look just like a bad address.
  if verdict is :give_up(refusal, _) and Clock.now() < job.added_at + keep_trying_for {
    Log.line("the mail for ticket {ticket.id} will be tried again in 6 hours: {refusal}")
    fail jobs.again_in(6h)
  }

  jobs.require_sent(verdict)
}

// It's none if the ticket has been settled or erased, or if a later job has a new total.
fn find_unanswered(notice: Notice) -> TicketView? {
  view = try db.snapshot(tx => views.find(edit tx, access.visible_to_notices(), notice.ticket_id))
  ticket = view.summary.value
  if not ticket.status.awaits_answer or ticket.estimate_cents != notice.total_cents { return none }
  view
}

fn wording(view: TicketView, shop_url: Str) -> Text {
  ticket = view.summary.value
  total = money(ticket.estimate_cents)
  opening = if ticket.approved_cents is some(approved) {
    "Work on your bike is paused. You last approved {money(approved)}, and the estimate is now {total}."
  } else {
    "Our estimate for your bike is {total}."
  }

  lines = view.lines.map(line => {
    "- {line.description}: {line.quantity} x {money(line.unit_cents)} = {money(line.total_cents)}"
  })

  storage = if view.storage_cents_per_day > 0 {
    " Once you approve, each day of waiting for parts adds {money(view.storage_cents_per_day)} for storage."
  } else {
    ""
  }

  """
    {opening}{storage}

    Ticket {ticket.id}: {ticket.bike}
    {lines.join("\n")}

    We won't do any work until you approve that total. To approve or decline it, confirm this address at
    {shop_url}
    """
}

fn money(cents: Int) -> Text { "{(cents / 100).with_commas()}.{(cents % 100).zero_pad(2)}" }

expect money(0) == "0.00"
expect money(123_405) == "1,234.05"
