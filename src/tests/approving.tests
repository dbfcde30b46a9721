// Approving or declining a total.
import tasks
import server/scenarios { anonymous, day, kill, move_clock, start, wait }
import /src/main { mechanic_token, with_server }
import ./helpers/replies { approved_at }
import ./helpers/requests {
  add_part, answer, confirmed, in_progress, line, mechanic, quoted, tell, ticket,
}

with main

test "a dearer part stops the work until the customer approves the new total" {
  with_server(() => {
    (id, ann) = in_progress()
    path = "/tickets/{id}/lines/{ticket(id).int_at("lines.0.id")}"
    expect mechanic().put(path, line("part", 11_000)).text_at("status") == "in_progress"
    expect mechanic().put(path, line("part", 11_001)).text_at("status") == "paused"
    expect tell(id, "start").status() == 409 and tell(id, "finish").status() == 409
    expect mechanic().get("/tickets?status=paused").int_at("items.0.id") == id
    expect mechanic().get("/tickets?status=in_progress").int_at("items.size") == 0

    approved = answer(ann, id, "approve", 11_001)
    expect approved.int_at("approved_cents") == 11_001
    expect approved.int_at("approvals.0.total_cents") == 10_000
    expect approved.int_at("approvals.1.total_cents") == 11_001
    expect approved.text_at("approvals.1.email") == "ann@example.com"
    expect tell(id, "start").status() == 200 and tell(id, "finish").text_at("status") == "finished"
    expect add_part(id, 1).status() == 409
  })
}

test "an approval records when it was given, and a retry or a later one leaves that alone" {
  with_server(() => {
    (id, ann) = (quoted("ann", 10_000), confirmed("ann"))
    move_clock(day * 2)
    retrying = ann.with_header("idempotency-key", "first")
    (earliest, first, latest) = (Clock.now(), answer(retrying, id, "approve", 10_000), Clock.now())
    expect earliest <= approved_at(first, 0) <= latest

    move_clock(1h)
    expect answer(retrying, id, "approve", 10_000).json_at("approvals")
      == first.json_at("approvals")
    _ = add_part(id, 5_000)
    move_clock(day * 3)
    (from, second, until) = (Clock.now(), answer(ann, id, "approve", 15_000), Clock.now())
    expect from <= approved_at(second, 1) <= until
    expect second.json_at("approvals.0") == first.json_at("approvals.0")
  })
}

test "only the ticket's confirmed address answers, and only for the total as it is now" {
  with_server(() => {
    (id, ann, bo) = (quoted("ann", 10_000), confirmed("ann"), confirmed("bo"))
    _ = add_part(id, 500)
    for decision in ["approve", "decline"] {
      expect answer(anonymous(), id, decision, 10_500).status() == 401
      expect answer(mechanic(), id, decision, 10_500).status() == 403
      expect answer(ann, id, decision, 10_000).text_at("code") == "total_changed"

      // To a stranger, the ticket looks like one that doesn't exist.
      missing = answer(bo, 999, decision, 10_500)
      for total in [10_500, 1] {
        refused = answer(bo, id, decision, total)
        expect refused.status() == 404 and refused.body == missing.body
      }
    }

    expect ticket(id).text_at("status") == "quoted" and ticket(id).int_at("approvals.size") == 0
  })
}

test "a mechanic who is named by a customer's address still can't answer for them" {
  with_server(() => {
    id = quoted("ann", 10_000)
    kill()
    start(["MECHANIC_TOKENS=ann@example.com:{mechanic_token}"])
    expect ticket(id).status() == 200
    expect answer(mechanic(), id, each("approve", "decline"), 10_000).status() == 403
  })
}

test "a decline or a cancellation closes the ticket" {
  with_server(() => {
    (declined, ann) = in_progress()
    _ = add_part(declined, 5_000)
    expect answer(ann, declined, "decline", 15_000).text_at("status") == "declined"
    canceled = quoted("ann", 15_000)
    expect tell(canceled, "cancel").text_at("status") == "canceled"

    for id in [declined, canceled] {
      expect answer(ann, id, "approve", 15_000).text_at("code") == "wrong_status"
      expect tell(id, "start").status() == 409 and add_part(id, 1).status() == 409
    }
  })
}

test "an approval that races a price rise and a start never lets dearer work begin" {
  with_server(() => {
    (id, ann) = (quoted("ann", 10_000), confirmed("ann"))

    // An approval takes longer to sign in, so the rise has to be held back for it to have a chance.
    delay = each(0ms, 1ms, 50ms)
    (approval, rise, _) = simulate(
      only: [],
      () => tasks.all(
        () => answer(ann, id, "approve", 10_000).status(),
        () => {
          wait(delay)
          add_part(id, 5_000).status()
        },
        () => tell(id, "start").status(),
      ),
    )

    now = ticket(id)
    expect rise == 201 and now.int_at("estimate_cents") == 15_000
    if approval == 200 {
      expect now.text_at("status") == "paused" and now.int_at("approvals.0.total_cents") == 10_000
    } else {
      expect approval == 409
        and now.text_at("status") == "quoted"
        and now.int_at("approvals.size") == 0
    }
  })
}
