// The one path by which a stored ticket changes.
import error
import server/db { Tx }
import server/db_group
import server/http
import ./access { Mechanic }
import ./repair { Action, Refusal, Repair }

fn tables(edit stored: Repair, edit group: db_group.Tables) {
  group.required_row("ticket (id)", edit stored.ticket)
  group.rows("ticket_line (ticket_id, id)", edit stored.lines)
}

// The id of the ticket that a route has changed, which is all that's kept for a repeated request.
pub type Changed = http.Noted<db.NoNote, Int>

pub fn by_mechanic(edit tx: Tx, _: Mechanic, id: Int, action: Action) -> Changed {
  apply(edit tx, id, action)
  Changed { note: (), reply: id }
}

// Locks the ticket, and saves all that the action changes, or nothing if it's refused.
fn apply(edit tx: Tx, id: Int, action: Action) {
  _ = db_group.update(
    edit tx,
    db_group.key(["{id}"]),
    Repair {},
    tables,
    Repair.is_valid,
    stored => {
      stored.apply(action) catch refusal { fail explain(refusal) }
    },
  )
}

fn explain(refusal: Refusal) -> error.Error {
  match refusal {
    :no_such_line => error.not_found()
    :too_many_lines => error.conflict("The ticket is full.", code: "{refusal}")
    :estimate_too_large => error.conflict("The estimate would be too large.", code: "{refusal}")
  }
}
