// Correcting a ticket's address, and what becomes of its approvals and its mail.
import json
import tasks
import server/scenarios {
  Checkpoint, anonymous, becomes_true, checkpoint, consistently, day, kill, move_clock, set_peer,
  start, wait,
}
import /src/main { pass, with_server }
import ./helpers/mailbox { after_mail_is_sent, has_notice, mailed_totals, offer_mails }
import ./helpers/replies {
  address_changes, approved_totals, conflict, last_offer_id, line_totals, offers,
}
import ./helpers/requests {
  accept, add_part, answer, confirmed, correct, correct_to_ann, listed_ids, mechanic, mia,
  offer_part, offer_wheel, quoted, reject, take_in, tell, ticket, withdraw,
}

with main

fn expect_only_ann_mailed(since: Checkpoint, totals: List<Int>, offer_count: Int) {
  _ = after_mail_is_sent()
  expect mailed_totals(since) == totals and offer_mails(since).size == offer_count
  expect since.outgoing_calls("MAIL").size == totals.size + offer_count
}

// ## Correcting an address

test "a corrected draft keeps all but its address, and its quote goes to the new one" {
  with_server(() => {
    (since, id) = (checkpoint(), take_in("anne"))
    before = add_part(id, 3_000)
    corrected = correct(id, "Ann@Example.com")
    expect corrected.status() == 200 and corrected.text_at("status") == "draft"
    expect address_changes(corrected) == ["anne@example.com to ann@example.com by max"]
    expect corrected.body.replace(corrected.json_at("address_changes"), "[]")
      == before.body.replace("anne@example.com", "ann@example.com")
    expect consistently(5s, () => since.outgoing_calls("MAIL").is_empty())

    _ = tell(id, "quote")
    expect becomes_true(20s, () => mailed_totals(since) == [3_000])
    expect consistently(5s, () => since.outgoing_calls("MAIL").size == 1)
  })
}

test "a corrected quote moves from the old address to the new one" {
  with_server(() => {
    (id, ann, anne) = (quoted("anne", 8_000), confirmed("ann"), confirmed("anne"))
    since = after_mail_is_sent()
    expect correct_to_ann(id).text_at("status") == "quoted"
    expect_only_ann_mailed(since, totals: [8_000], offer_count: 0)

    expect listed_ids(ann) == [id] and listed_ids(anne).is_empty()
    expect anne.get("/tickets/{id}").status() == 404
    for decision in ["approve", "decline"] {
      expect answer(anne, id, decision, 8_000).status() == 404
    }

    approved = answer(ann, id, "approve", 8_000)
    expect approved_totals(approved) == [8_000]
    expect approved.text_at("approvals.0.email") == "ann@example.com"
  })
}

test "a corrected ticket's offers are the new address's to answer" {
  with_server(() => {
    (id, ann, anne) = (quoted("anne", 8_000), confirmed("ann"), confirmed("anne"))
    wheel = last_offer_id(offer_wheel(id))
    _ = withdraw(id, offer_part(id, 1_500))
    since = after_mail_is_sent()
    expect offers(correct_to_ann(id)) == ["17000", "withdrawn"]
    expect_only_ann_mailed(since, totals: [8_000], offer_count: 1)
    expect offer_mails(since)[0].contains("- Wheel: 1 x 70.00")

    expect reject(anne, id, wheel).status() == 404
    expect accept(anne, id, wheel, 17_000).status() == 404
    expect accept(ann, id, wheel, 17_000).text_at("status") == "approved"
  })
}

test "giving the address that a ticket has changes nothing and mails nothing" {
  with_server(() => {
    (id, anne) = (quoted("anne", 8_000), confirmed("anne"))
    _ = offer_wheel(id)
    if each(false, true) { _ = (answer(anne, id, "approve", 8_000), tell(id, "start")) }
    wait(5s)

    (since, before) = (checkpoint(), ticket(id))
    same = correct(id, "ANNE@example.com")
    expect same.status() == 200 and same.body == before.body
    expect consistently(5s, () => since.outgoing_calls("MAIL").is_empty())
  })
}

test "a correction needs a mechanic, a real address and an open ticket" {
  with_server(() => {
    (id, ann, anne) = (take_in("anne"), confirmed("ann"), confirmed("anne"))
    for email in ["ann@gmail", ""] { expect correct(id, email).status() == 400 }
    for customer in [ann, anne] {
      expect correct(id, "ann@example.com", customer).status() == 403
    }

    expect correct(id, "ann@example.com", anonymous()).status() == 401
    expect correct_to_ann(999).status() == 404

    (declined, finished) = (quoted("anne", 100), quoted("anne", 100))
    _ = (answer(anne, declined, "decline", 100), answer(anne, finished, "approve", 100))
    _ = (tell(id, "cancel"), tell(finished, "start"), tell(finished, "finish"))
    for closed in [id, declined, finished] {
      expect conflict(correct_to_ann(closed)) == "wrong_status"
      expect conflict(correct(closed, "anne@example.com")) == "wrong_status"
      expect ticket(closed).text_at("email") == "anne@example.com"
    }
  })
}

test "a correction leaves the old address its session and its own tickets" {
  with_server(() => {
    (id, hers) = (quoted("anne", 8_000), quoted("anne", 500))
    (ann, anne) = (confirmed("ann"), confirmed("anne"))
    _ = correct_to_ann(id)
    expect listed_ids(anne) == [hers] and anne.get("/tickets/{hers}").status() == 200
    expect answer(anne, hers, "approve", 500).text_at("status") == "approved"
    expect listed_ids(ann) == [id] and ann.get("/tickets/{hers}").status() == 404
  })
}

test "an approval by the old address is kept, but no work goes on until the new one approves" {
  with_server(() => {
    (id, ann, anne) = (quoted("anne", 8_000), confirmed("ann"), confirmed("anne"))
    wheel = last_offer_id(offer_wheel(id))
    _ = accept(anne, id, wheel, 17_000)
    (was, status) = each(("approved", "quoted"), ("in_progress", "quoted"), ("paused", "paused"))
    if was != "approved" { _ = tell(id, "start") }
    before = add_part(id, if was == "paused" { 5_000 } else { 0 })
    expect before.text_at("status") == was

    since = after_mail_is_sent()
    corrected = correct_to_ann(id)
    expect corrected.text_at("status") == status and corrected.json_at("approved_cents") == "null"
    for kept in ["lines", "estimate_cents", "approvals", "offers"] {
      expect corrected.json_at(kept) == before.json_at(kept)
    }

    for work in ["start", "finish"] { expect conflict(tell(id, work)) == "wrong_status" }
    total = before.int_at("estimate_cents")
    expect_only_ann_mailed(since, totals: [total], offer_count: 0)
    expect not has_notice(since, "You last approved")

    approved = answer(ann, id, "approve", total)
    expect approved_totals(approved) == [17_000, total]
    expect ticket(id).json_at("approvals.0") == before.json_at("approvals.0")
    expect approved.text_at("approvals.1.email") == "ann@example.com"
    expect tell(id, "start").text_at("status") == "in_progress"
  })
}

test "a correction keeps the storage days that were due, and stops storage until it's approved" {
  with_server(() => {
    (id, ann) = (quoted("anne", 10_000), confirmed("ann"))
    _ = (answer(confirmed("anne"), id, "approve", 10_000), tell(id, "wait-for-parts"))
    kill()
    move_clock(60h)
    start(["STORAGE_CENTS_PER_DAY=900"])

    corrected = correct_to_ann(id)
    expect line_totals(corrected) == [800, 10_000] and corrected.text_at("status") == "quoted"
    expect corrected.json_at("is_waiting_for_parts") == "true"
    pass(day * 2)
    expect answer(ann, id, "approve", 10_800).status() == 200
    pass(day)
    expect line_totals(ticket(id)) == [1_200, 10_000]
  })
}

test "a retry from before a correction neither undoes it nor shows the old address the ticket" {
  with_server(() => {
    id = quoted("an", 8_000)
    max = mechanic().with_header("idempotency-key", "first")
    anne = confirmed("anne").with_header("idempotency-key", "approval")
    _ = correct(id, "anne@example.com", max)
    expect answer(anne, id, "approve", 8_000).status() == 200

    corrected = correct_to_ann(id)
    expect conflict(answer(anne, id, "approve", 8_000)) == "already_done"
    expect correct(id, "anne@example.com", max).body == corrected.body
  })
}

test "an approval that races a correction and a start never leaves the work going" {
  with_server(() => {
    (id, anne) = (quoted("anne", 8_000), confirmed("anne"))
    delay = each(0ms, 1ms, 50ms)
    (approval, correction, _) = simulate(
      only: [],
      () => tasks.all(
        () => answer(anne, id, "approve", 8_000).status(),
        () => {
          wait(delay)
          correct_to_ann(id).status()
        },
        () => {
          wait(delay)
          tell(id, "start").status()
        },
      ),
    )

    now = ticket(id)
    expect correction == 200 and now.text_at("email") == "ann@example.com"
    expect now.text_at("status") == "quoted" and now.json_at("approved_cents") == "null"

    // It's 409 if the approval was saved, and the ticket had moved before it could be shown.
    expect approval is 200 | 404 | 409
    expect now.int_at("approvals.size") == if approval == 404 { 0 } else { 1 }
  })
}

test "whatever fails, a retried correction is made and mailed" {
  set_time_limit(5m)
  with_server(() => {
    id = quoted("anne", 8_000)
    _ = offer_wheel(id)
    retrying = mechanic().with_header("idempotency-key", "typo")
    since = after_mail_is_sent()
    simulate(() => { _ = correct(id, "ann@example.com", retrying) })

    retried = correct(id, "ann@example.com", retrying)
    expect retried.text_at("email") == "ann@example.com"
    expect address_changes(retried) == ["anne@example.com to ann@example.com by max"]
    expect becomes_true(30m, () => has_notice(since, "80.00") and not offer_mails(since).is_empty())
    expect since.outgoing_calls("MAIL anne@example.com").is_empty()
  })
}

// ## Mail that was waiting

test "mail that was waiting for the relay goes once to the corrected address" {
  with_server(() => {
    set_peer("smtp", :down)
    id = quoted("anne", 8_000)
    _ = offer_wheel(id)
    wait(5s)
    _ = correct_to_ann(id)

    set_peer("smtp", :ok)
    expect_only_ann_mailed(checkpoint(), totals: [8_000], offer_count: 1)
  })
}

test "mail that the wrong address bounced goes to the corrected one at once, and only once" {
  with_server(() => {
    set_peer("smtp", :status(550))
    id = quoted("anne", 8_000)
    _ = offer_wheel(id)
    wait(5s)

    set_peer("smtp", :ok)
    since = checkpoint()
    _ = correct_to_ann(id)
    expect becomes_true(20s, () => since.outgoing_calls("MAIL ann@example.com").size == 2)
    pass(6h)
    expect_only_ann_mailed(since, totals: [8_000], offer_count: 1)
  })
}

test "waiting mail goes once to an address that's changed and changed back" {
  with_server(() => {
    set_peer("smtp", :down)
    id = quoted("ann", 8_000)
    _ = (offer_wheel(id), correct(id, "anne@example.com"), correct_to_ann(id))

    set_peer("smtp", :ok)
    expect_only_ann_mailed(checkpoint(), totals: [8_000], offer_count: 1)
  })
}

test "a correction leaves another ticket's waiting mail alone" {
  with_server(() => {
    set_peer("smtp", :down)
    id = quoted("ann", 8_000)
    _ = (offer_wheel(id), offer_wheel(quoted("ann", 700)))
    _ = correct(id, "bo@example.com")
    set_peer("smtp", :ok)
    since = checkpoint()
    _ = after_mail_is_sent()
    expect mailed_totals(since) == [700] and offer_mails(since).size == 1
    expect since.outgoing_calls("MAIL bo@example.com").size == 2
  })
}

// ## The record of a ticket's addresses

const bo_to_ann: Text = "bo@example.com to ann@example.com by max"

test "correcting the wrong ticket leaves a record of its address, so it can be put back" {
  with_server(() => {
    id = quoted("bo", 8_000)
    expect ticket(id).json_at("address_changes") == "[]"
    move_clock(1h)
    (earliest, corrected, latest) = (Clock.now(), correct(id, "Ann@Example.com"), Clock.now())
    expect address_changes(corrected) == [bo_to_ann]
    changed_at = json.decode<Moment>(corrected.json_at("address_changes.0.changed_at"))
    expect earliest <= changed_at <= latest

    kill()
    start([])
    expect mia().get("/tickets/{id}").body == corrected.body
    restored = correct(id, "bo@example.com", mia())
    expect address_changes(restored) == [bo_to_ann, "ann@example.com to bo@example.com by mia"]
    expect restored.json_at("address_changes.0") == corrected.json_at("address_changes.0")
    expect tell(id, "cancel").json_at("address_changes") == restored.json_at("address_changes")
    expect not mechanic().get("/tickets").contains("address_changes")
  })
}

test "a correction that's refused, repeated or changes nothing adds nothing to the record" {
  with_server(() => {
    id = take_in("bo")
    expect correct(id, "BO@example.com").status() == 200
      and correct(id, "ann@gmail").status() == 400
    expect correct(id, "ann@example.com", confirmed("bo")).status() == 403
    expect address_changes(ticket(id)).is_empty()

    retrying = mechanic().with_header("idempotency-key", "typo")
    for _ in 0..2 {
      expect address_changes(correct(id, "ann@example.com", retrying)) == [bo_to_ann]
    }

    _ = tell(id, "cancel")
    expect conflict(correct(id, "bo@example.com")) == "wrong_status"
    expect address_changes(ticket(id)) == [bo_to_ann]
  })
}

test "corrections that race are each recorded with the address that they replaced" {
  with_server(() => {
    id = take_in("bo")
    (maxs, mias) = simulate(
      only: [],
      () => tasks.all(() => correct_to_ann(id), () => correct(id, "anne@example.com", mia())),
    )

    expect maxs.status() == 200 and mias.status() == 200
    now = ticket(id)
    expect address_changes(now)
      == if now.text_at("email") == "anne@example.com" {
        [bo_to_ann, "ann@example.com to anne@example.com by mia"]
      } else {
        ["bo@example.com to anne@example.com by mia", "anne@example.com to ann@example.com by max"]
      }
  })
}
