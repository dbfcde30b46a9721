// The one path by which a stored ticket changes.
import error
import sql
import server/db { Tx }
import server/db_group
import server/http
import ./access { Customer, Mechanic }
import ./notices { Notice }
import ./repair { Action, Answer, Mailing, Refusal, Repair, StorageDayFirst, Topic, Work }

fn tables(edit stored: Repair, edit group: db_group.Tables) {
  group.required_row("ticket (id)", edit stored.ticket)
  group.rows("ticket_line (ticket_id, id)", edit stored.lines)
  group.rows("approval (ticket_id, number)", edit stored.approvals)
  group.rows("offer (ticket_id, id)", edit stored.offers)
  group.rows("address_change (ticket_id, id)", edit stored.address_changes)
}

// The id of the ticket that a route has changed, which is all that's kept for a repeated request.
pub type Changed = http.Noted<db.NoNote, Int>

pub fn by_mechanic(edit tx: Tx, mechanic: Mechanic, id: Int, work: Work) -> Changed {
  lock(edit tx, access.tickets_of_shop(mechanic), id)
  apply_after_storage(edit tx, id, :work(work))
  Changed { note: (), reply: id }
}

pub fn by_customer(edit tx: Tx, customer: Customer, id: Int, answer: Answer) -> Changed {
  lock(edit tx, access.tickets_of_customer(customer), id)
  apply_after_storage(edit tx, id, :answer(customer.owner.id, answer))
  Changed { note: (), reply: id }
}

pub fn add_storage_day(edit tx: Tx, id: Int) {
  apply(edit tx, id, :add_storage_day) catch StorageDayFirst {} {
    panic("a storage day doesn't wait for another")
  }
}

// Fails with 404 unless the ticket is one of these.
fn lock(edit tx: Tx, tickets: sql.Writable<access.Tickets, any sql.Ownership>, id: Int) {
  claim if succeeds { Tx.one<Int> returned some(_) }

  _ = error.found(tx.one<Int>("select id from {tickets} where id = {id} for no key update"))
}

// Each storage day that's due is a change of its own, with its own mail if it pauses the ticket.
fn apply_after_storage(edit tx: Tx, id: Int, action: Action) {
  loop {
    apply(edit tx, id, action) catch StorageDayFirst {} {
      // The job hasn't got to this ticket yet, as after an outage.
      add_storage_day(edit tx, id)
      continue
    }

    return
  }
}

spec fn has_queued(id: Int, topic: Topic, corrections: Int) -> Bool {
  any notices.queue(_, notice) returned _ {
    notice.ticket_id == id and notice.topic == topic and notice.corrections == corrections
  }
}

// Locks the ticket, and saves all that the action changes, or nothing if it's refused.
fn apply(edit tx: Tx, id: Int, action: Action) {
  // It's this ticket that's loaded, and a success means that the change was made.
  claim before db_group.key(values) { values.size == 1 and values[0] == "{id}" }
  claim if succeeds { db_group.update returned _ }

  // It's this action that's made, so a claim about who may ask for one also covers `Repair.apply`.
  claim before Repair.apply(_, done, _) { done == action }

  // Nothing is written here but the group, and the library's own tables.
  claim never uses db.Db.write except [db_group.update]

  // Each mail that the change calls for is queued with it, for this ticket as it was saved.
  claim if succeeds {
    after db_group.update<Repair, Mailing> returned (mailing, saved) {
      every topic in mailing.topics(saved) { has_queued(id, topic, saved.ticket.corrections) }
    }
  }

  // A new offer always gets one.
  claim if succeeds and action is :work(:make_offer(_)) {
    after db_group.update<Repair, Mailing> returned (mailing, _) { mailing.of_offers is :newest }
  }

  now = Clock.now()
  (mailing, saved) = db_group.update(
    edit tx,
    db_group.key(["{id}"]),
    Repair {},
    tables,
    Repair.is_valid,
    stored => {
      // What's saved is just what `Repair.apply` made of what was loaded, and never a refusal.
      claim before Repair.apply(given, _, _) { identical(given, old stored) }
      claim if succeeds {
        Repair.apply.calls.size == 1
          and any Repair.apply(left, _, _) returned calls_for_mail {
            identical(left, stored) and result == calls_for_mail
          }
      }

      // All that a stranger learns of a ticket is that it wasn't found.
      claim if action is :answer(email, _) and email != (old stored).ticket.email {
        fails error.Error(refusal) and identical(refusal, error.not_found())
      }

      stored.apply(action, now) catch Refusal(refusal) { fail explain(refusal) }
    },
  )

  corrections = saved.ticket.corrections
  topics = mailing.topics(saved)
  for at, topic in topics {
    invariant every done in topics[..at] { has_queued(id, done, corrections) }

    notices.queue(edit tx, Notice { ticket_id: id, topic, corrections })
  }
}

fn explain(refusal: Refusal) -> error.Error {
  match refusal {
    :no_such_line | :no_such_offer | :not_their_ticket => error.not_found()
    :offer_closed => error.conflict("The offer isn't open.", code: "offer_closed")
    :wrong_status(status) => error.conflict("The ticket is {status}.", code: "wrong_status")
    :total_changed => error.conflict("That isn't the ticket's total now.", code: "total_changed")
    :waiting_for_parts => error.conflict("The parts haven't arrived.", code: "waiting_for_parts")
    :storage_is_automatic =>
      error.bad_request("Storage days are counted automatically.", code: "storage_is_automatic")
    :storage_not_due => error.conflict("No storage day is due.", code: "storage_not_due")
    :too_many_lines => error.conflict("The ticket is full.", code: "too_many_lines")
    :too_many_offers => error.conflict("The ticket takes no more offers.", code: "too_many_offers")
    :estimate_too_large =>
      error.conflict("The estimate would be too large.", code: "estimate_too_large")
  }
}
