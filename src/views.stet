// What a client is shown of a ticket.
import format
import json { Json }
import sql { Row }
import server/db { Tx }
import ./access { Visible }
import ./repair { AddressChange, Approval, Line, LineKind, Offer, OfferStatus, Status }
import ./rows

pub data Summary {
  id: Int,
  email: Text,
  bike: Text,
  status: Status,
  is_waiting_for_parts: Bool,
  estimate_cents: Int,
  approved_cents: Int?,
  taken_in_at: Moment,
}

pub Summary is Json { writes_null = true }
pub Summary is Row

// An offered line has no id until it's accepted.
pub data LineView {
  id: Int?,
  kind: LineKind,
  description: Text,
  quantity: Int,
  unit_cents: Int,
  total_cents: Int,
}

pub LineView is Json

fn line_view(id: Int?, line: Line) -> LineView {
  Line { kind, description, quantity, unit_cents } = line
  LineView { id, kind, description, quantity, unit_cents, total_cents: line.cents() }
}

pub data OfferView {
  id: Int,
  reason: Text,
  lines: List<LineView>,
  replaces: Set<Int>,
  status: OfferStatus,
  total_if_accepted_cents: Int?,
}

pub OfferView is Json { writes_null = true }

fn offer_view(id: Int, offer: Offer, lines: Map<Int, Line>) -> OfferView {
  (terms, status) = (offer.terms.value, offer.status)
  OfferView {
    id,
    reason: terms.reason,
    lines: terms.lines.map(line => line_view(none, line)),
    replaces: terms.replaces,
    status,
    total_if_accepted_cents: if status is :open { terms.total_with(lines) } else { none },
  }
}

pub data ApprovalView { email: Text?, total_cents: Int, approved_at: Moment }
pub ApprovalView is Json { writes_null = true }

fn approval_view(approval: Approval, shows_email: Bool) -> ApprovalView {
  Approval { email, total_cents, approved_at } = approval
  ApprovalView { email: if shows_email { email } else { none }, total_cents, approved_at }
}

pub data TicketView {
  summary: format.Flat<Summary>,
  problem: Text,
  storage_cents_per_day: Int,
  lines: List<LineView>,
  approvals: List<ApprovalView>,
  offers: List<OfferView>,
  address_changes: List<AddressChange>?,  // for mechanics
}

pub TicketView is Json

data TicketRow is Row { summary: Summary, problem: Text, storage_cents_per_day: Int }

pub fn find(edit tx: Tx, visible: Visible, id: Int) -> TicketView? {
  // Unless it's for someone who may see old addresses, the only one in it is the ticket's own.
  claim if succeeds and result is some(view) and not visible.has_old_addresses {
    view.address_changes is none
      and view.approvals.all(
        given => given.email is none or given.email == view.summary.value.email
      )
  }

  ticket = try tx.find<TicketRow>(visible.tickets, id)
  lines = rows.lines(edit tx, visible, id)
  offers = rows.offers(edit tx, visible, id)
  approvals =
    tx.all<Approval>("select * from {visible.approvals()} where ticket_id = {id} order by number")
  address_changes = if visible.address_changes() is some(entries) {
    tx.all<AddressChange>("select * from {entries} where ticket_id = {id} order by id")
  } else {
    none
  }

  TicketView {
    summary: format.Flat(ticket.summary),
    problem: ticket.problem,
    storage_cents_per_day: ticket.storage_cents_per_day,
    lines: lines.map((line_id, line) => line_view(line_id, line)),
    approvals: approvals.map(given => {
      approval_view(given, visible.has_old_addresses or given.email == ticket.summary.email)
    }),
    offers: offers.map((offer_id, offer) => offer_view(offer_id, offer, lines)),
    address_changes,
  }
}
