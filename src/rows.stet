// Reads a ticket's lines and offers, oldest first, for a reply or a mail.
import sql { Row }
import server/db { Tx }
import ./access { Visible }
import ./repair { Line, Offer }

data LineRow is Row { id: Int, line: Line }

pub fn lines(edit tx: Tx, visible: Visible, id: Int) -> Map<Int, Line> {
  found = tx.all<LineRow>("select * from {visible.lines()} where ticket_id = {id} order by id")
  Map.of(found, row => (row.id, row.line))
}

data OfferRow is Row { id: Int, offer: Offer }

pub fn offers(edit tx: Tx, visible: Visible, id: Int) -> Map<Int, Offer> {
  found = tx.all<OfferRow>("select * from {visible.offers()} where ticket_id = {id} order by id")
  Map.of(found, row => (row.id, row.offer))
}
