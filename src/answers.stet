// The routes by which a customer approves or declines a total, and answers an offer.
import json { Json }
import server/db { Tx }
import server/http
import server/verbs { Verbs }
import ./access { Customer }
import ./changes { Changed }
import ./views { TicketView }

pub fn add_routes(edit router: http.Router<Text>) {
  router.change_then("POST /tickets/:id/approve", approve, show)
  router.change_then("POST /tickets/:id/decline", decline, show)
  router.change_then("POST /tickets/:id/offers/:offer_id/accept", accept_offer, show)
  router.change_then("POST /tickets/:id/offers/:offer_id/reject", reject_offer, show)
}

// The total that the customer was looking at when they answered.
pub data ShownTotal is Json { total_cents: Int }

fn approve(customer: Customer, edit tx: Tx, id: Int, shown: ShownTotal) -> Changed {
  changes.by_customer(edit tx, customer, id, :approve(shown.total_cents))
}

fn decline(customer: Customer, edit tx: Tx, id: Int, shown: ShownTotal) -> Changed {
  changes.by_customer(edit tx, customer, id, :decline(shown.total_cents))
}

fn accept_offer(
  customer: Customer,
  edit tx: Tx,
  id: Int,
  offer_id: Int,
  shown: ShownTotal,
) -> Changed {
  changes.by_customer(edit tx, customer, id, :accept_offer(offer_id, shown.total_cents))
}

fn reject_offer(customer: Customer, edit tx: Tx, id: Int, offer_id: Int) -> Changed {
  changes.by_customer(edit tx, customer, id, :reject_offer(offer_id))
}

fn show(customer: Customer, edit tx: Tx, id: Int) -> TicketView? {
  views.find(edit tx, access.visible_to_owner(customer.owner), id)
}
