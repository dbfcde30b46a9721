// What the mail about a ticket says.
import ./money { amount }
import ./repair { Line, Offer, Terms, Ticket, Topic }

// All that a mail is written from. It has no approvals or record of addresses, so the only address
// in it is the ticket's own.
pub data Facts {
  id: Int,
  bike: Text,
  ticket: Ticket,
  lines: Map<Int, Line>,
  offers: Map<Int, Offer>,
}

pub data Letter { subject: Text, text: Text }

pub fn write(facts: Facts, topic: Topic, now: Moment, shop_url: Str) -> Letter {
  // It's about this topic, and is written from these facts.
  claim before of_total(given, _) { identical(given, facts) and topic is :total(_) }
  claim before of_offer(given, terms, _, _) {
    identical(given, facts)
      and topic is :offer(id)
      and facts.offers.get(id) is some(offer)
      and identical(offer.terms.value, terms)
  }

  claim any of_total returned letter { letter == result }
    or any of_offer returned letter { letter == result }

  match topic {
    :total(_) => of_total(facts, shop_url)
    :offer(id) => of_offer(facts, facts.offers[id].terms.value, now, shop_url)
  }
}

fn of_total(facts: Facts, shop_url: Str) -> Letter {
  ticket = facts.ticket
  total = amount(ticket.estimate_cents)
  opening = if ticket.approved_cents is some(approved) {
    "Work on your bike is paused. You last approved {amount(approved)}, and the estimate is now {total}."
  } else {
    "Our estimate for your bike is {total}."
  }

  storage = if ticket.storage_cents_per_day > 0 {
    " Once you approve, each day of waiting for parts adds {amount(ticket.storage_cents_per_day)} for storage."
  } else {
    ""
  }

  text = """
    {opening}{storage}

    Ticket {facts.id}: {facts.bike}
    {listed(facts.lines.values())}

    We won't do any work until you approve that total. To approve or decline it, confirm this address at
    {shop_url}
    """

  Letter { subject: "Please approve {total} for bike repair {facts.id}", text }
}

fn of_offer(facts: Facts, terms: Terms, now: Moment, shop_url: Str) -> Letter {
  ticket = facts.ticket
  replaced =
    facts.lines.filter_map((id, line) => if terms.replaces.has(id) { copy line } else { none })
  instead = if replaced.is_empty() { "" } else { "\nIn place of:\n{listed(replaced)}" }
  last_approval = if ticket.approved_cents is some(approved) {
    " You last approved {amount(approved)}."
  } else {
    ""
  }

  // Accepting would first add the storage days that are due, and approve them too.
  total_cents = terms.total_with(facts.lines)
  to_approve = amount(total_cents + repair.storage_due_cents(ticket, copy facts.lines, now))

  text = """
    Ticket {facts.id}: {facts.bike}
    We have an offer for you: {terms.reason}

    We would add:
    {listed(terms.lines)}{instead}

    It costs {money.difference(total_cents - ticket.estimate_cents)}. Accepting it approves the whole new total for the repair. Saying no doesn't cancel the repair.

    The total if accepted is {to_approve} for now, and may still move.{last_approval}

    To see that total, and accept or reject the offer, confirm this address at
    {shop_url}
    """

  Letter { subject: "An offer for bike repair {facts.id}", text }
}

fn listed(lines: [Line]) -> Text {
  lines
    .map(line => {
      "- {line.description}: {line.quantity} x {amount(line.unit_cents)} = {amount(line.cents())}"
    })
    .join("\n")
}
