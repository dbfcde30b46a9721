// Which mail a change calls for. The claims about when it does are in claims.stet.
part of repair

// What a mail asks the customer to answer.
pub type Topic = total(cents: Int) | offer(id: Int)

// These aren't named by id, since a new offer only gets one when it's saved.
pub type OffersToMail = no_offers | newest | all_open

pub data Mailing { of_total: Bool, of_offers: OffersToMail }

// A new address has had none of the ticket's mail, so it needs all of it again.
fn mailing_for(action: Action, before: Ticket, after: Ticket) -> Mailing {
  is_new_address = after.email != before.email
  is_new_total = not before.status.awaits_answer or after.estimate_cents != before.estimate_cents
  of_offers: OffersToMail = if is_new_address {
    :all_open
  } else if action is :work(:make_offer(_)) {
    :newest
  } else {
    :no_offers
  }

  Mailing { of_total: after.status.awaits_answer and (is_new_address or is_new_total), of_offers }
}

// Each mail to send, given the repair as the change saved it.
pub fn Mailing.topics(self, saved: Repair) -> List<Topic> {
  claim if @of_total { result.has(:total(saved.ticket.estimate_cents)) }
  claim if @of_offers is :newest { result.has(:offer(maps.last_key(saved.offers))) }
  claim every id, offer in saved.offers {
    if @of_offers is :all_open and offer.status is :open { result.has(:offer(id)) }
  }

  var topics = List<Topic>()
  match @of_offers {
    :no_offers => {}
    :newest => topics.push(:offer(maps.last_key(saved.offers)))
    :all_open => for id, offer in saved.offers {
      if offer.status is :open { topics.push(:offer(id)) }
    }
  }

  if @of_total { topics.push(:total(saved.ticket.estimate_cents)) }
  topics
}
