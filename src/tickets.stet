// The routes for following tickets, which customers and mechanics share.
import error
import format
import json { Json }
import sql { Row }
import server/db { Page, Tx }
import server/http
import server/owned
import server/verbs { Verbs }
import ./access { CustomerOrMechanic }
import ./repair { Status }
import ./views { Summary, TicketView }

pub fn add_routes(edit router: http.Router<Text>) {
  router.read("GET /tickets", list)
  router.query("GET /tickets/:id", show)
}

data Filter is http.Query { status: Status? = none }

data Listed is Json, Row { summary: format.Flat<Summary>, open_offers: Int }

fn list(user: CustomerOrMechanic, filter: Filter, paging: owned.Wanted<100>) -> Page<Listed> {
  visible = access.visible_to(user)
  var rows: sql.Rows<Listed> = """
    select ticket.*,
      (select count(*) from {visible.offers()}
        where offer.ticket_id = ticket.id and offer.status = 'open') as open_offers
    from {visible.tickets}
    """

  if filter.status is some(status) { rows = rows.where("status = {status}") }
  db.page<Listed>(rows, "id desc", paging.page())
}

fn show(user: CustomerOrMechanic, edit tx: Tx, id: Int) -> TicketView {
  error.found(views.find(edit tx, access.visible_to(user), id))
}
