// The routes for tickets.
import json { Json }
import sql { Row }
import server/db { Page, Tx }
import server/http { Created }
import server/owned
import server/row
import server/verbs { Verbs }
import ./access { CustomerOrMechanic, Mechanic }
import ./address

pub fn add_routes(edit router: http.Router<Text>) {
  router.change("POST /tickets", take_in)
  router.read("GET /tickets", list)
}

type Bike = Text where 1 <= it.char_count() <= 200
type Problem = Text where 1 <= it.char_count() <= 4_000

data NewTicket is Json { email: Text, bike: Bike, problem: Problem }
data Added is Json, Row { id: Int }

fn take_in(mechanic: Mechanic, edit tx: Tx, new: NewTicket) -> Created<Added> {
  Created(row.required(tx.execute_one<Added>("""
    insert into {access.all_tickets(mechanic)} (email, bike, problem)
    values ({address.normalize(new.email)}, {new.bike}, {new.problem}) returning id
    """)))
}

data Summary is Json, Row { id: Int, email: Text, bike: Text, taken_in_at: Moment }

fn list(user: CustomerOrMechanic, paging: owned.Wanted<100>) -> Page<Summary> {
  db.page<Summary>(access.visible_tickets(user), "id desc", paging.page())
}
