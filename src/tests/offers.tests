// Making and answering offers. Their mail is in mail.tests.
import tasks
import server/scenarios { TestClient, day, kill, move_clock, start, wait }
import /src/main { pass, with_server }
import ./helpers/replies { approved_totals, column, conflict, last_offer_id, line_totals, offers }
import ./helpers/requests {
  accept, add_part, answer, confirmed, end_offer, in_progress, line, mechanic, new_offer, offer,
  offer_part, offer_wheel, open_offers, quoted, reject, take_in, tell, ticket, withdraw,
}

with main

// ## Making an offer

test "an offer is shown with its total, and leaves the repair as it was" {
  with_server(() => {
    (id, ann) = in_progress(8_000)
    _ = quoted("bo", 500)
    made = offer_wheel(id)
    expect made.status() == 201
    expect made.body.replace(`,"address_changes":[]`, "") == ann.get("/tickets/{id}").body
    expect made.text_at("status") == "in_progress" and made.int_at("estimate_cents") == 8_000
    expect made.int_at("lines.size") == 1 and offers(made) == ["17000"]
    expect made.text_at("offers.0.reason") == "Cracked rim"
    expect made.json_at("offers.0.replaces") == "[]" and made.int_at("offers.0.lines.size") == 2
    expect made.json_at("offers.0.lines.1")
      == `{"kind":"labor","description":"Fitting","quantity":1,"unit_cents":2000,"total_cents":2000}`
    expect open_offers(mechanic()) == [0, 1] and open_offers(ann) == [1]

    service = made.int_at("lines.0.id")
    cheaper = offer(id, [line("labor", 2_500, quantity: 3)], replaces: [service])
    expect cheaper.json_at("offers.1.replaces") == "[{service}]"
    expect offers(add_part(id, 100)) == ["17100", "7600"] and open_offers(ann) == [2]
  })
}

test "an offer needs a mechanic, an open quote, and lines that make sense" {
  with_server(() => {
    (id, ann) = in_progress()
    (draft, bell) = (take_in("ann"), line("part", 500))
    others_line = add_part(draft, 100).int_at("lines.0.id")
    _ = tell(id, "wait-for-parts")
    pass(day)
    before = ticket(id)
    (storage_line, own_line) = (before.int_at("lines.0.id"), before.int_at("lines.1.id"))

    for lines in [List<Text>(), List.filled(21, bell), [line("storage", 1)], [line("part", -1)]] {
      expect offer(id, lines).status() == 400
    }

    for reason in ["", "x".repeat(201), "a\u{0}"] {
      expect offer(id, [bell], reason: reason).status() == 400
    }

    expect offer(id, [line("part", 1, description: "a\u{0}")]).status() == 400
    expect offer(id, [bell], replaces: [storage_line]).status() == 400
    expect offer(id, [bell], replaces: [own_line, own_line]).status() == 400
    expect offer(id, [bell], replaces: [own_line, others_line]).status() == 404
    expect offer(999, [bell]).status() == 404
    expect conflict(offer(draft, [bell])) == "wrong_status"

    body = new_offer([bell], reason: "é".repeat(200), replaces: "null")
    expect ann.post("/tickets/{id}/offers", body).status() == 403
    expect ticket(id).body == before.body
    expect mechanic().post("/tickets/{id}/offers", body).status() == 201
    expect offer(id, List.filled(20, bell)).status() == 201

    for work in ["receive-parts", "start", "finish"] { _ = tell(id, work) }
    expect conflict(offer(id, [bell])) == "wrong_status"
  })
}

// ## Ending one without accepting it

test "an offer lapses when a line that it replaces is edited or removed, or its ticket closes" {
  with_server(() => {
    (id, ann) = (quoted("ann", 4_000), confirmed("ann"))
    _ = (add_part(id, 2_000), add_part(id, 1_000))
    ids = column(ticket(id), "lines", "id")
    _ = (offer_part(id, 1, ids[..2]), offer_part(id, 2, ids[2..]), offer_part(id, 3, ids[..1]))

    same_values = mechanic().put("/tickets/{id}/lines/{ids[1]}", line("part", 2_000))
    expect offers(same_values) == ["lapsed", "6002", "3003"]
    expect offers(mechanic().delete("/tickets/{id}/lines/{ids[2]}")) == ["lapsed", "lapsed", "2003"]
    expect open_offers(ann) == [1]

    closed = if each(true, false) { tell(id, "cancel") } else { answer(ann, id, "decline", 6_000) }
    expect offers(closed) == ["lapsed", "lapsed", "lapsed"] and open_offers(ann) == [0]
  })
}

test "saying no to an offer leaves the repair to be finished" {
  with_server(() => {
    (id, ann) = in_progress(8_000)
    rejected = reject(ann, id, offer_wheel(id).int_at("offers.0.id"))
    expect rejected.status() == 200 and offers(rejected) == ["rejected"]
    expect rejected.text_at("status") == "in_progress"
    expect rejected.int_at("estimate_cents") == 8_000 and rejected.int_at("approvals.size") == 1
    finished = tell(id, "finish")
    expect finished.text_at("status") == "finished" and offers(finished) == ["rejected"]
  })
}

test "only its customer rejects an offer, only a mechanic withdraws it, and it ends once" {
  with_server(() => {
    ((id, ann), bo) = (in_progress(), confirmed("bo"))
    (first, second, third) = (offer_part(id, 1), offer_part(id, 2), offer_part(id, 3))
    other = quoted("ann", 500)
    expect reject(mechanic(), id, first).status() == 403
    expect end_offer(ann, id, first, "withdraw").status() == 403
    expect reject(bo, id, first).status() == 404
      and reject(bo, quoted("bo", 1), first).status() == 404
    expect reject(ann, other, first).status() == 404 and withdraw(other, first).status() == 404

    expect offers(reject(ann, id, first)) == ["rejected", "10002", "10003"]
    expect offers(withdraw(id, second)) == ["rejected", "withdrawn", "10003"]
    expect conflict(withdraw(id, first)) == "offer_closed"
    expect conflict(reject(ann, id, second)) == "offer_closed"

    _ = tell(id, "finish")
    for ended in [first, second, third] {
      expect conflict(withdraw(id, ended)) == "offer_closed"
      expect conflict(reject(ann, id, ended)) == "offer_closed"
      expect conflict(accept(ann, id, ended, 10_003)) == "offer_closed"
    }

    expect offers(ticket(id)) == ["rejected", "withdrawn", "lapsed"]
    expect withdraw(id, 999).status() == 404 and reject(ann, id, 999).status() == 404
  })
}

// ## Accepting one

test "accepting an offer adds its lines and approves the whole total, and the work goes on" {
  with_server(() => {
    ((id, ann), bo) = (in_progress(8_000), confirmed("bo"))
    wheel = offer_wheel(id).int_at("offers.0.id")
    expect conflict(accept(ann, id, wheel, 9_000)) == "total_changed"
    expect accept(bo, id, wheel, 17_000).status() == 404
    expect accept(mechanic(), id, wheel, 17_000).status() == 403
    expect accept(ann, quoted("ann", 8_000), wheel, 17_000).status() == 404

    retrying = ann.with_header("idempotency-key", "wheel")
    accepted = accept(retrying, id, wheel, 17_000)
    expect accepted.status() == 200 and accepted.text_at("status") == "in_progress"
    expect line_totals(accepted) == [8_000, 7_000, 2_000] and offers(accepted) == ["accepted"]
    expect accepted.text_at("lines.2.kind") == "labor"
      and accepted.text_at("lines.2.description") == "Fitting"
    expect approved_totals(accepted) == [8_000, 17_000]
    expect accept(retrying, id, wheel, 17_000).body == accepted.body
    expect conflict(accept(ann, id, wheel, 17_000)) == "offer_closed"

    expect add_part(id, 1_700).text_at("status") == "in_progress"
    expect add_part(id, 1).text_at("status") == "paused"
  })
}

test "accepting one offer approves a quote, and another's total follows" {
  with_server(() => {
    (id, ann) = (quoted("ann", 8_000), confirmed("ann"))
    (wheel, pads) = (offer_part(id, 9_000), offer_part(id, 1_500))
    expect offers(ticket(id)) == ["17000", "9500"]

    accepted = accept(ann, id, pads, 9_500)
    expect accepted.text_at("status") == "approved" and approved_totals(accepted) == [9_500]
    expect offers(accepted) == ["18500", "accepted"]
    expect conflict(accept(ann, id, wheel, 17_000)) == "total_changed"
    expect approved_totals(accept(ann, id, wheel, 18_500)) == [9_500, 18_500]
  })
}

test "choosing the cheaper of two substitutes lowers the limit, and storage keeps its clock" {
  with_server(() => {
    kill()
    start(["STORAGE_CENTS_PER_DAY=200"])
    (id, ann) = (quoted("ann", 4_000), confirmed("ann"))
    chain = add_part(id, 3_000).int_at("lines.1.id")
    _ = (answer(ann, id, "approve", 7_000), tell(id, "wait-for-parts"))
    pass(60h)
    (_, cheaper) = (offer_part(id, 4_500, [chain]), offer_part(id, 2_500, [chain]))
    expect ticket(id).int_at("estimate_cents") == 7_400 and offers(ticket(id)) == ["8900", "6900"]

    accepted = accept(ann, id, cheaper, 6_900)
    expect offers(accepted) == ["lapsed", "accepted"]
      and line_totals(accepted) == [400, 4_000, 2_500]
    expect accepted.text_at("status") == "approved"
      and accepted.json_at("is_waiting_for_parts") == "true"

    for (time, cents, status) in [
      (11h, 6_900, "approved"),
      (1h, 7_100, "approved"),
      (day * 2, 7_500, "approved"),
      (day, 7_700, "paused"),
    ] {
      pass(time)
      expect ticket(id).int_at("estimate_cents") == cents and ticket(id).text_at("status") == status
    }
  })
}

test "an offer ends a pause if it's accepted, and not if it's rejected" {
  with_server(() => {
    (id, ann) = (quoted("ann", 4_000), confirmed("ann"))
    fork = add_part(id, 6_000).int_at("lines.1.id")
    _ = answer(ann, id, "approve", 10_000)
    _ = mechanic().put("/tickets/{id}/lines/{fork}", line("part", 9_000))
    cheaper = offer_part(id, 6_500, replaces: [fork])
    expect offers(ticket(id)) == ["10500"]

    if each(true, false) {
      accepted = accept(ann, id, cheaper, 10_500)
      expect accepted.text_at("status") == "approved"
      expect approved_totals(accepted) == [10_000, 10_500]
      expect tell(id, "start").text_at("status") == "in_progress"
    } else {
      rejected = reject(ann, id, cheaper)
      expect rejected.text_at("status") == "paused" and rejected.int_at("estimate_cents") == 13_000
    }
  })
}

test "an offer that's accepted just after an outage doesn't skip its storage days" {
  with_server(() => {
    (id, ann) = in_progress()
    _ = tell(id, "wait-for-parts")
    bell = offer_part(id, 500)
    kill()
    move_clock(day * 7)
    start([])

    // The third day pauses the ticket, and the rest are free.
    expect conflict(accept(ann, id, bell, 10_500)) == "total_changed"
    accepted = accept(ann, id, bell, 11_700)
    expect accepted.text_at("status") == "approved"
      and line_totals(accepted) == [1_200, 10_000, 500]
    pass(23h)
    expect ticket(id).int_at("estimate_cents") == 11_700
  })
}

test "if an offer is accepted just as it's withdrawn, all of one happens and none of the other" {
  with_server(() => {
    (id, ann) = in_progress(8_000)
    wheel = offer_wheel(id).int_at("offers.0.id")
    delay = each(0ms, 1ms, 50ms)
    (accepted, withdrawn) = simulate(
      only: [],
      () => tasks.all(
        () => accept(ann, id, wheel, 17_000),
        () => {
          wait(delay)
          withdraw(id, wheel)
        },
      ),
    )

    now = ticket(id)
    if accepted.status() == 200 {
      expect conflict(withdrawn) == "offer_closed" and offers(now) == ["accepted"]
      expect line_totals(now) == [8_000, 7_000, 2_000] and approved_totals(now) == [8_000, 17_000]
    } else {
      expect conflict(accepted) == "offer_closed" and withdrawn.status() == 200
      expect offers(now) == ["withdrawn"]
      expect line_totals(now) == [8_000] and approved_totals(now) == [8_000]
    }
  })
}

// ## Limits

fn offer_washers(id: Int, count: Size) -> Int {
  last_offer_id(offer(id, List.filled(count, line("part", 0))))
}

test "an offer that no longer fits is refused, and stays open" {
  with_server(() => {
    (id, ann) = (quoted("ann", 0), confirmed("ann"))
    for _ in 1..10 { _ = accept(ann, id, offer_washers(id, 20), 0) }
    _ = accept(ann, id, offer_washers(id, 18), 0)
    at_199 = offer_washers(id, 1)
    full = add_part(id, 0)
    expect full.int_at("lines.size") == 200
    expect conflict(offer(id, [line("part", 0)])) == "too_many_lines"
    expect conflict(accept(ann, id, at_199, 0)) == "too_many_lines"
    expect ticket(id).body == full.body and offers(full).last() == "0"
    swap = offer_part(id, 1, replaces: [full.int_at("lines.0.id")])
    expect accept(ann, id, swap, 1).int_at("lines.size") == 200

    dear = quoted("ann", 0)
    most = offer(dear, [line("part", 100_000_000, quantity: 10_000)]).int_at("offers.0.id")
    expect offers(add_part(dear, 1)) == ["1000000000001"]
    expect conflict(accept(ann, dear, most, 1_000_000_000_001)) == "estimate_too_large"
    expect offers(ticket(dear)) == ["1000000000001"]
  })
}

test "a request that's wrong in two ways gets the refusal that comes first" {
  with_server(() => {
    (id, ann) = (take_in("ann"), confirmed("ann"))
    _ = tell(id, "quote")
    most = last_offer_id(offer(id, [line("part", 100_000_000, quantity: 10_000)]))
    _ = add_part(id, 1)
    expect conflict(accept(ann, id, most, 1_000_000_000_000)) == "total_changed"

    // The ticket has no storage line.
    replacing = offer(id, [line("part", 1)], replaces: [0])
    expect replacing.status() == 400 and replacing.text_at("code") == "storage_is_automatic"
    expect mechanic().put("/tickets/{id}/lines/0", line("part", 1)).status() == 404
    expect mechanic().delete("/tickets/{id}/lines/0").status() == 404

    _ = tell(id, "cancel")
    expect conflict(mechanic().delete("/tickets/{id}/lines/999")) == "wrong_status"
    expect conflict(mechanic().post("/tickets/{id}/lines", line("storage", 1))) == "wrong_status"
    expect withdraw(id, 999).status() == 404
  })
}
