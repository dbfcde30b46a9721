// What a client is shown of a ticket.
import format
import json { Json }
import sql { Row }
import server/db { Tx }
import ./access { Visible }
import ./repair { Approval, LineKind, Status }

pub data Summary {
  id: Int,
  email: Text,
  bike: Text,
  status: Status,
  is_waiting_for_parts: Bool,
  estimate_cents: Int,
  approved_cents: Int?,
  taken_in_at: Moment,
}

pub Summary is Json { writes_null = true }
pub Summary is Row

pub data LineView {
  id: Int,
  kind: LineKind,
  description: Text,
  quantity: Int,
  unit_cents: Int,
  total_cents: Int,
}

pub LineView is Json, Row

pub data TicketView {
  summary: format.Flat<Summary>,
  problem: Text,
  storage_cents_per_day: Int,
  lines: List<LineView>,
  approvals: List<Approval>,
}

pub TicketView is Json

data TicketRow is Row { summary: Summary, problem: Text, storage_cents_per_day: Int }

pub fn find(edit tx: Tx, visible: Visible, id: Int) -> TicketView? {
  ticket = try tx.find<TicketRow>(visible.tickets, id)
  lines = tx.all<LineView>("""
    select *, quantity * unit_cents as total_cents from {visible.lines()}
    where ticket_id = {id} order by id
    """)

  approvals =
    tx.all<Approval>("select * from {visible.approvals()} where ticket_id = {id} order by number")
  TicketView {
    summary: format.Flat(ticket.summary),
    problem: ticket.problem,
    storage_cents_per_day: ticket.storage_cents_per_day,
    lines,
    approvals,
  }
}
