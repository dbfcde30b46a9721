// The routes for following tickets, which customers and mechanics share.
import error
import server/db { Page, Tx }
import server/http
import server/owned
import server/verbs { Verbs }
import ./access { CustomerOrMechanic }
import ./repair { Status }
import ./views { Summary, TicketView }

pub fn add_routes(edit router: http.Router<Text>) {
  router.read("GET /tickets", list)
  router.query("GET /tickets/:id", show)
}

data Filter is http.Query { status: Status? = none }

fn list(user: CustomerOrMechanic, filter: Filter, paging: owned.Wanted<100>) -> Page<Summary> {
  var rows = copy access.visible_to(user).tickets
  if filter.status is some(status) { rows = rows.where("status = {status}") }
  db.page<Summary>(rows, "id desc", paging.page())
}

fn show(user: CustomerOrMechanic, edit tx: Tx, id: Int) -> TicketView {
  error.found(views.find(edit tx, access.visible_to(user), id))
}
