// The mechanics' routes. Each handler returns a ticket's id, and the reply shows that ticket.
import json { Json }
import settings
import server/db { Tx }
import server/http { Created }
import server/row
import server/verbs { Verbs }
import ./access { Mechanic }
import ./address
import ./changes { Changed }
import ./repair { Line, LineKind, Price, Quantity, Terms }
import ./storage { Tariff }
import ./views { TicketView }

pub fn add_routes(edit router: http.Router<Text>) {
  router.change_then("POST /tickets", take_in, show_created)
  router.change_then("PUT /tickets/:id/email", correct_email, show)
  router.change_then("POST /tickets/:id/lines", add_line, show_created)
  router.change_then("PUT /tickets/:id/lines/:line_id", replace_line, show)
  router.change_then("DELETE /tickets/:id/lines/:line_id", remove_line, show)
  router.change_then("POST /tickets/:id/quote", quote, show)
  router.change_then("POST /tickets/:id/start", start, show)
  router.change_then("POST /tickets/:id/wait-for-parts", wait_for_parts, show)
  router.change_then("POST /tickets/:id/receive-parts", receive_parts, show)
  router.change_then("POST /tickets/:id/finish", finish, show)
  router.change_then("POST /tickets/:id/cancel", cancel, show)
  router.change_then("POST /tickets/:id/offers", make_offer, show_created)
  router.change_then("POST /tickets/:id/offers/:offer_id/withdraw", withdraw_offer, show)
}

fn show(mechanic: Mechanic, edit tx: Tx, id: Int) -> TicketView? {
  views.find(edit tx, access.visible_to_mechanic(mechanic), id)
}

fn show_created(mechanic: Mechanic, edit tx: Tx, id: Int) -> Created<TicketView>? {
  Created(try show(mechanic, edit tx, id))
}

// Only new text is checked, since a stored ticket may have blanks.
type Description = Text where 1 <= it.char_count() <= 200, has_words(it), "can't be blank"
type Problem = Text where 1 <= it.char_count() <= 4_000, has_words(it), "can't be blank"

// `is_blank` would also refuse zero-width characters, which aren't white space to Unicode.
fn has_words(text: Str) -> Bool { text.chars.any(c => not c.is_space()) }

data NewTicket is Json { email: Text, bike: Description, problem: Problem }

fn take_in(mechanic: Mechanic, edit tx: Tx, new: NewTicket) -> Changed {
  tariff = settings.Given<Tariff>.get()
  id = row.required(tx.execute_one<Int>("""
    insert into {access.tickets_of_shop(mechanic)} (email, bike, problem, storage_cents_per_day)
    values ({address.normalize(new.email)}, {new.bike}, {new.problem}, {tariff.cents_per_day})
    returning id
    """))

  Changed { note: (), reply: id }
}

data Correction is Json { email: Text }

fn correct_email(mechanic: Mechanic, edit tx: Tx, id: Int, new: Correction) -> Changed {
  email = address.normalize(new.email)
  changes.by_mechanic(edit tx, mechanic, id, :correct_email(email, mechanic.id))
}

data NewLine is Json {
  kind: LineKind,
  description: Description,
  quantity: Quantity = 1,
  unit_cents: Price,
}

fn NewLine.line(self) -> Line {
  Line { kind: @kind, description: @description, quantity: @quantity, unit_cents: @unit_cents }
}

fn add_line(mechanic: Mechanic, edit tx: Tx, id: Int, new: NewLine) -> Changed {
  changes.by_mechanic(edit tx, mechanic, id, :add_line(new.line()))
}

fn replace_line(mechanic: Mechanic, edit tx: Tx, id: Int, line_id: Int, new: NewLine) -> Changed {
  changes.by_mechanic(edit tx, mechanic, id, :replace_line(line_id, new.line()))
}

fn remove_line(mechanic: Mechanic, edit tx: Tx, id: Int, line_id: Int) -> Changed {
  changes.by_mechanic(edit tx, mechanic, id, :remove_line(line_id))
}

fn quote(mechanic: Mechanic, edit tx: Tx, id: Int) -> Changed {
  changes.by_mechanic(edit tx, mechanic, id, :quote)
}

fn start(mechanic: Mechanic, edit tx: Tx, id: Int) -> Changed {
  changes.by_mechanic(edit tx, mechanic, id, :start)
}

fn wait_for_parts(mechanic: Mechanic, edit tx: Tx, id: Int) -> Changed {
  changes.by_mechanic(edit tx, mechanic, id, :wait_for_parts)
}

fn receive_parts(mechanic: Mechanic, edit tx: Tx, id: Int) -> Changed {
  changes.by_mechanic(edit tx, mechanic, id, :receive_parts)
}

fn finish(mechanic: Mechanic, edit tx: Tx, id: Int) -> Changed {
  changes.by_mechanic(edit tx, mechanic, id, :finish)
}

fn cancel(mechanic: Mechanic, edit tx: Tx, id: Int) -> Changed {
  changes.by_mechanic(edit tx, mechanic, id, :cancel)
}

type OfferedLines = List<NewLine> where 1 <= it.size <= 20

data NewOffer is Json { reason: Description, lines: OfferedLines, replaces: Set<Int>? }

fn make_offer(mechanic: Mechanic, edit tx: Tx, id: Int, new: NewOffer) -> Changed {
  terms = Terms {
    reason: new.reason,
    lines: new.lines.map(offered => offered.line()),
    replaces: new.replaces else Set(),
  }

  changes.by_mechanic(edit tx, mechanic, id, :make_offer(terms))
}

fn withdraw_offer(mechanic: Mechanic, edit tx: Tx, id: Int, offer_id: Int) -> Changed {
  changes.by_mechanic(edit tx, mechanic, id, :withdraw_offer(offer_id))
}
