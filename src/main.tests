// These tests run the real server beside an empty database, on a simulated network and clock.
import json
import keys { FakeKeys }
import sql
import tasks
import server/access_test
import server/db { Schema }
import server/request_search
import server/scenarios {
  Checkpoint, Reply, TestClient, anonymous, becomes_true, checkpoint, consistently, day, kill,
  mail_relay_address, move_clock, set_peer, start, wait,
}
import server/test_db
import server/two_worlds
import ./tests/helpers/mailbox {
  after_mail_is_sent, codes_since, has_notice, mailed_totals, notices_since, offer_amounts,
  offer_mails,
}
import ./tests/helpers/replies {
  address_changes, approved_at, approved_totals, approvers, column, conflict, last_offer_id,
  line_totals, offers,
}
import ./tests/helpers/requests {
  accept, add_part, answer, confirmed, correct, correct_to_ann, end_offer, in_progress, line,
  listed_ids, mailed_code, mechanic, mia, new_offer, new_ticket, offer, offer_part, offer_wheel,
  quoted, reject, send_code, take_in, tell, ticket, with_token, withdraw,
}

with scenarios

// The test database accepts any client, so its password is empty.
with Keys, KeyChecks = FakeKeys.with_keys([("DATABASE_URL", "".bytes)])

pub const mechanic_token: Str = "the-mechanics-token-for-tests"
pub const mias_token: Str = "another-mechanics-token-for-tests"

fn with_server(scene: fn()) { with_database(database.Migrations.steps, [], scene) }

fn usual_settings() -> List<Text> {
  [
    "MECHANIC_TOKENS=max:{mechanic_token},mia:{mias_token}",
    "SMTP={mail_relay_address("smtp")}",
    "SHOP_URL=https://shop.example.com/repairs",
    "STORAGE_CENTS_PER_DAY=400",
    "MAIL_FROM=shop@example.com",
  ]
}

// The server runs any migrations that come after `migrated`.
fn with_database(migrated: [db.Step], inserts: [Sql], autostart: Bool = true, scene: fn()) {
  test_db.run(main, migrated, autostart, settings: usual_settings(), inserts: inserts, scene)
}

test "the server doesn't start without the shop's address, or a sender for its mail" {
  missing = each("SHOP_URL", "MAIL_FROM")
  others = usual_settings().filter(setting => not setting.starts_with(missing))
  test_db.run(main, database.Migrations.steps, autostart: false, settings: others, () => {
    refused = scenarios.run_command("")
    expect refused.exit_code == 2
    expect refused.stderr.contains(missing) and refused.stderr.contains("is required")
  })
}

// ## Taking in a bike

test "only a mechanic takes in a bike, and only for a real address" {
  with_server(() => {
    body = new_ticket("Ann@Example.com")
    expect anonymous().post("/tickets", body).status() == 401
    expect with_token("eve", "a-guess").post("/tickets", body).status() == 401
    expect mechanic().post("/tickets", new_ticket("ann")).status() == 400
    expect mechanic().post("/tickets", new_ticket("ann@example.com", bike: "")).status() == 400
    expect mechanic().post("/tickets", body).status() == 201
    expect test_db.rows("select email from ticket") == [[some("ann@example.com")]]
  })
}

// ## Confirming an address

test "a customer sees the tickets for their address, however it was typed, and no others" {
  with_server(() => {
    id = mechanic().post("/tickets", new_ticket("ANN@example.com")).int_at("id")
    _ = take_in("bo")
    code = mailed_code("Ann@Example.com")
    ann = with_token("ann", send_code("ann@EXAMPLE.com", code).text_at("token"))
    listed = ann.get("/tickets")
    expect listed.int_at("items.size") == 1 and listed.int_at("items.0.id") == id
    expect mechanic().get("/tickets").int_at("items.size") == 2
    expect anonymous().get("/tickets").status() == 401
    expect ann.post("/tickets", new_ticket("ann@example.com")).status() == 403
  })
}

test "a bike is only taken in for an address that can be confirmed" {
  with_server(() => {
    for email in ["ann@gmail", "ann@[192.0.2.1]", "ann@my_shop.com"] {
      expect mechanic().post("/tickets", new_ticket(email)).status() == 400
    }

    longest = "{"a".repeat(64)}@{"b".repeat(60)}.{"c".repeat(60)}.{"d".repeat(63)}.com"
    for email in ["o'neil+bike@example.com", "a..b@example.com", "a@xn--bcher-kva.de", longest] {
      id = mechanic().post("/tickets", new_ticket(email)).int_at("id")
      owner = with_token("owner", send_code(email, mailed_code(email)).text_at("token"))
      expect owner.get("/tickets/{id}").status() == 200
    }
  })
}

test "taking in a bike and asking for a code agree on each character of an address" {
  with_server(() => {
    for byte in u8(' ')..=u8('~') {
      for email in ["a{Char(byte)}b@example.com", "a@b{Char(byte)}c.com"] {
        is_taken = mechanic().post("/tickets", new_ticket(email)).status() == 201
        asked = anonymous().post("/codes", json.object().put("email", email).finish())
        expect asked.status() == if is_taken { 202 } else { 400 }
      }
    }
  })
}

test "a code works once, for its own address, within an hour" {
  with_server(() => {
    since = checkpoint()
    (anns, bos) = (mailed_code("ann@example.com"), mailed_code("bo@example.com"))
    expect send_code("ann@example.com", bos).status() == 403
    expect send_code("ann@example.com", "").status() == 403
    statuses = tasks.map_index(2, _ => send_code("ann@example.com", anns).status())
    expect statuses.sorted() == [201, 403]
    expect since.places_reached(anns) == [:mail("ann@example.com")]

    move_clock(61m)
    expect send_code("bo@example.com", bos).status() == 403
  })
}

test "an address with no ticket is mailed five codes, and a sixth request looks the same" {
  with_server(() => {
    (since, began) = (checkpoint(), Clock.now())
    for count in [1, 2, 3, 4, 5, 5] {
      expect anonymous().post("/codes", `{"email":"eve@example.com"}`).status() == 202
      expect becomes_true(5s, () => codes_since(since, "eve@example.com").size == count)
    }

    expect Clock.now() < began + 1m
    expect consistently(20s, () => codes_since(since, "eve@example.com").size == 5)
  })
}

test "a session ends when its customer signs out, or after 30 days" {
  with_server(() => {
    (ann, bo) = (confirmed("ann"), confirmed("bo"))
    expect ann.delete("/session").status() == 204
    expect ann.get("/tickets").status() == 401

    move_clock(day * 29)
    expect bo.get("/tickets").status() == 200
    move_clock(day * 2)
    expect bo.get("/tickets").status() == 401
  })
}

// The ids on each page of a list, following `next` until there's none.
fn pages(client: TestClient, path: Str) -> List<List<Int>> {
  var page = client.get(path)
  var found: List<List<Int>> = [column(page, "items", "id")]
  while page.contains(`"next"`) {
    page = client.get("{path}&after={page.text_at("next")}")
    found.push(column(page, "items", "id"))
  }

  found
}

test "tickets are listed a page at a time, newest first" {
  with_server(() => {
    (a, b, c) = (quoted("bo", 100), take_in("bo"), quoted("bo", 100))
    (d, e, bo) = (take_in("bo"), quoted("bo", 100), confirmed("bo"))
    expect pages(bo, "/tickets?limit=2") == [[e, d], [c, b], [a]]
    expect pages(bo, "/tickets?limit=2&status=quoted") == [[e, c], [a]]

    expect bo.get("/tickets?limit=100").status() == 200
    for query in ["limit=0", "limit=101", "status=lost", "after=x"] {
      expect bo.get("/tickets?{query}").status() == 400
    }
  })
}

// ## Lines

test "a mechanic adds, replaces and removes lines, and the customer follows the estimate" {
  with_server(() => {
    (id, other, ann) = (take_in("ann"), take_in("bo"), confirmed("ann"))
    added = mechanic().post("/tickets/{id}/lines", line("labor", 1_500, quantity: 3))
    expect added.status() == 201 and added.int_at("lines.0.total_cents") == 4_500
    part_id = add_part(id, 2_000).int_at("lines.1.id")
    path = "/tickets/{id}/lines/{part_id}"
    expect mechanic().put(path, line("part", 2_601)).int_at("estimate_cents") == 7_101
    expect ann.get("/tickets/{id}").int_at("estimate_cents") == 7_101

    expect ann.post("/tickets/{id}/lines", line("part", 1)).status() == 403
    expect ann.delete(path).status() == 403
    expect ann.get("/tickets/{other}").status() == 404
    expect mechanic().delete("/tickets/{other}/lines/{part_id}").status() == 404
    expect mechanic().delete(path).int_at("estimate_cents") == 4_500
    expect mechanic().delete(path).status() == 404
    expect add_part(999, 100).status() == 404
  })
}

test "a line is in whole cents, and in range" {
  with_server(() => {
    id = take_in("ann")
    fraction = `{"kind":"part","description":"Bell","unit_cents":9.5}`
    for body in [fraction, line("part", -1), line("part", 1, quantity: 0), line("storage", 1)] {
      expect mechanic().post("/tickets/{id}/lines", body).status() == 400
    }
  })
}

test "lines that are added at the same time all count" {
  with_server(() => {
    id = take_in("ann")
    statuses = simulate(only: [], () => tasks.map_index(3, i => add_part(id, 100 + i).status()))
    expect statuses == [201, 201, 201]
    expect mechanic().get("/tickets/{id}").int_at("estimate_cents") == 303
  })
}

// ## Approving

test "a dearer part stops the work until the customer approves the new total" {
  with_server(() => {
    (id, ann) = in_progress()
    path = "/tickets/{id}/lines/{ticket(id).int_at("lines.0.id")}"
    expect mechanic().put(path, line("part", 11_000)).text_at("status") == "in_progress"
    expect mechanic().put(path, line("part", 11_001)).text_at("status") == "paused"
    expect tell(id, "start").status() == 409 and tell(id, "finish").status() == 409
    expect mechanic().get("/tickets?status=paused").int_at("items.0.id") == id
    expect mechanic().get("/tickets?status=in_progress").int_at("items.size") == 0

    approved = answer(ann, id, "approve", 11_001)
    expect approved.int_at("approved_cents") == 11_001
    expect approved.int_at("approvals.0.total_cents") == 10_000
    expect approved.int_at("approvals.1.total_cents") == 11_001
    expect approved.text_at("approvals.1.email") == "ann@example.com"
    expect tell(id, "start").status() == 200 and tell(id, "finish").text_at("status") == "finished"
    expect add_part(id, 1).status() == 409
  })
}

test "an approval records when it was given, and a retry or a later one leaves that alone" {
  with_server(() => {
    (id, ann) = (quoted("ann", 10_000), confirmed("ann"))
    move_clock(day * 2)
    retrying = ann.with_header("idempotency-key", "first")
    (earliest, first, latest) = (Clock.now(), answer(retrying, id, "approve", 10_000), Clock.now())
    expect earliest <= approved_at(first, 0) <= latest

    move_clock(1h)
    expect answer(retrying, id, "approve", 10_000).json_at("approvals")
      == first.json_at("approvals")
    _ = add_part(id, 5_000)
    move_clock(day * 3)
    (from, second, until) = (Clock.now(), answer(ann, id, "approve", 15_000), Clock.now())
    expect from <= approved_at(second, 1) <= until
    expect second.json_at("approvals.0") == first.json_at("approvals.0")
  })
}

test "only the ticket's confirmed address answers, and only for the total as it is now" {
  with_server(() => {
    (id, ann, bo) = (quoted("ann", 10_000), confirmed("ann"), confirmed("bo"))
    _ = add_part(id, 500)
    for decision in ["approve", "decline"] {
      expect answer(anonymous(), id, decision, 10_500).status() == 401
      expect answer(mechanic(), id, decision, 10_500).status() == 403
      expect answer(ann, id, decision, 10_000).text_at("code") == "total_changed"

      // To a stranger, the ticket looks like one that doesn't exist.
      missing = answer(bo, 999, decision, 10_500)
      for total in [10_500, 1] {
        refused = answer(bo, id, decision, total)
        expect refused.status() == 404 and refused.body == missing.body
      }
    }

    expect ticket(id).text_at("status") == "quoted" and ticket(id).int_at("approvals.size") == 0
  })
}

test "a mechanic who is named by a customer's address still can't answer for them" {
  with_server(() => {
    id = quoted("ann", 10_000)
    kill()
    start(["MECHANIC_TOKENS=ann@example.com:{mechanic_token}"])
    expect ticket(id).status() == 200
    expect answer(mechanic(), id, each("approve", "decline"), 10_000).status() == 403
  })
}

test "a decline or a cancellation closes the ticket" {
  with_server(() => {
    (declined, ann) = in_progress()
    _ = add_part(declined, 5_000)
    expect answer(ann, declined, "decline", 15_000).text_at("status") == "declined"
    canceled = quoted("ann", 15_000)
    expect tell(canceled, "cancel").text_at("status") == "canceled"

    for id in [declined, canceled] {
      expect answer(ann, id, "approve", 15_000).text_at("code") == "wrong_status"
      expect tell(id, "start").status() == 409 and add_part(id, 1).status() == 409
    }
  })
}

test "an approval that races a price rise and a start never lets dearer work begin" {
  with_server(() => {
    (id, ann) = (quoted("ann", 10_000), confirmed("ann"))

    // An approval takes longer to sign in, so the rise has to be held back for it to have a chance.
    delay = each(0ms, 1ms, 50ms)
    (approval, rise, _) = simulate(
      only: [],
      () => tasks.all(
        () => answer(ann, id, "approve", 10_000).status(),
        () => {
          wait(delay)
          add_part(id, 5_000).status()
        },
        () => tell(id, "start").status(),
      ),
    )

    now = ticket(id)
    expect rise == 201 and now.int_at("estimate_cents") == 15_000
    if approval == 200 {
      expect now.text_at("status") == "paused" and now.int_at("approvals.0.total_cents") == 10_000
    } else {
      expect approval == 409
        and now.text_at("status") == "quoted"
        and now.int_at("approvals.size") == 0
    }
  })
}

// ## Mail

test "the customer is mailed the quote, a pause and a new total, and not a small rise" {
  with_server(() => {
    since = checkpoint()
    (id, _) = in_progress()
    expect becomes_true(20s, () => has_notice(since, "Our estimate for your bike is 100.00."))
    _ = add_part(id, 1_000)
    expect consistently(5s, () => notices_since(since).size == 1)

    _ = add_part(id, 1)
    expect becomes_true(
      20s,
      () => has_notice(since, "You last approved 100.00, and the estimate is now 110.01."),
    )
    expect has_notice(since, "- A new chain: 1 x 10.00 = 10.00")
    expect has_notice(since, "https://shop.example.com/repairs")

    _ = add_part(id, 99)
    expect becomes_true(20s, () => has_notice(since, "the estimate is now 111.00."))
    expect since.outgoing_calls("MAIL").size == 4  // Those three, and her code.
  })
}

test "odd characters in a description don't stop the mail" {
  with_server(() => {
    (id, _) = in_progress()
    since = checkpoint()
    with_nul = `{"kind":"part","description":"a\u0000","unit_cents":5000}`
    expect mechanic().post("/tickets/{id}/lines", with_nul).status() == 400
    odd = `{"kind":"part","description":"Zoë's\r\n.\r\n\u0001\r bell","unit_cents":5000}`
    expect mechanic().post("/tickets/{id}/lines", odd).status() == 201
    expect becomes_true(20s, () => has_notice(since, "bell: 1 x 50.00"))
  })
}

test "after an outage and a crash, only the total that awaits an answer is mailed" {
  with_server(() => {
    (id, _) = in_progress()
    set_peer("smtp", :down)
    _ = add_part(id, 5_000)
    _ = add_part(id, 1_000)
    _ = tell(quoted("ann", 700), "cancel")
    wait(5s)
    kill()

    set_peer("smtp", :ok)
    since = checkpoint()
    start([])
    expect becomes_true(2m, () => has_notice(since, "the estimate is now 160.00."))
    expect consistently(1m, () => notices_since(since).size == 1)
  })
}

test "a pause is still mailed if the mailbox was full at first" {
  with_server(() => {
    (id, _) = in_progress()
    wait(2s)
    set_peer("smtp", :status(552))
    _ = add_part(id, 5_000)
    wait(5s)

    set_peer("smtp", :ok)
    since = checkpoint()
    pass(day)
    expect has_notice(since, "the estimate is now 150.00.")
  })
}

test "whatever the relay says at first, a total that awaits an answer is mailed once it can be" {
  with_server(() => {
    replies: List<scenarios.PeerResponse> =
      [421, 450, 451, 452, 500, 535, 550, 551, 552, 553, 554].map(code => :status(code))
    set_peer("smtp", each(replies + [:drop, :stall, :down]))
    _ = quoted("ann", 10_000)
    wait(2s)

    set_peer("smtp", :ok)
    since = checkpoint()
    move_clock(day)

    // A relay that stalls once it has the mail is given ten minutes to confirm it.
    expect becomes_true(12m, () => has_notice(since, "Our estimate for your bike is 100.00."))
  })
}

test "a mail that's always rejected is tried every 6 hours, for 30 days" {
  with_server(() => {
    set_peer("smtp", :status(550))
    (since, id) = (checkpoint(), quoted("ann", 10_000))
    tries = "the mail for ticket {id} will be tried again"
    for (time, expected) in [(0h, 1), (5h, 1), (1h, 2), (day * 29, 3), (day, 3)] {
      pass(time)
      expect since.log_lines().count(logged => logged.contains(tries)) == expected
    }

    expect test_db.rows("select status from st_jobs") == [[some("given_up")]]
  })
}

test "whatever fails, a retried price rise counts once, pauses the ticket and is mailed" {
  set_time_limit(5m)
  with_server(() => {
    (id, _) = in_progress()
    retrying = mechanic().with_header("idempotency-key", "rise")
    since = checkpoint()
    simulate(() => {
      _ = retrying.post("/tickets/{id}/lines", line("part", 5_000))
      wait(1s)
    })

    // It's all there or none of it is.
    seen = ticket(id)
    state = (seen.text_at("status"), seen.int_at("estimate_cents"), seen.int_at("lines.size"))
    expect state == ("in_progress", 10_000, 1) or state == ("paused", 15_000, 2)

    retried = retrying.post("/tickets/{id}/lines", line("part", 5_000))
    expect retried.text_at("status") == "paused" and retried.int_at("estimate_cents") == 15_000
    expect becomes_true(30m, () => has_notice(since, "the estimate is now 150.00."))
  })
}

// ## Waiting for parts

// Moves the date, and gives the jobs time to catch up.
fn pass(time: Duration) {
  move_clock(time)
  wait(10s)
}

test "storage days pause a ticket, stop while it's paused, and go on once it's approved" {
  with_server(() => {
    (id, ann) = in_progress()
    waiting = tell(id, "wait-for-parts")
    expect waiting.text_at("status") == "approved"
      and waiting.json_at("is_waiting_for_parts") == "true"
    expect tell(id, "start").text_at("code") == "waiting_for_parts"
    pass(23h)
    expect ticket(id).int_at("estimate_cents") == 10_000
    pass(1h)
    expect ticket(id).int_at("estimate_cents") == 10_400

    // The server misses a week, and then stops counting at the day that goes over the limit.
    kill()
    since = checkpoint()
    move_clock(day * 7)
    start([])
    expect becomes_true(1m, () => has_notice(since, "the estimate is now 112.00."))
    expect has_notice(since, "- Storage days: 3 x 4.00 = 12.00")
    pass(day * 3)
    expect ticket(id).text_at("status") == "paused"
    expect answer(ann, id, "approve", 11_200).text_at("status") == "approved"

    pass(day)
    expect tell(id, "receive-parts").int_at("estimate_cents") == 11_600
    pass(day * 2)
    started = tell(id, "start")
    expect started.text_at("status") == "in_progress" and started.int_at("estimate_cents") == 11_600
  })
}

test "parts that arrive just after an outage don't wipe out its storage days" {
  with_server(() => {
    (id, _) = in_progress()
    _ = tell(id, "wait-for-parts")
    since = checkpoint()
    kill()
    move_clock(day * 7)
    start([])

    received = tell(id, "receive-parts")
    expect received.int_at("estimate_cents") == 11_200 and received.text_at("status") == "paused"
    expect received.json_at("is_waiting_for_parts") == "false"
    expect becomes_true(20s, () => has_notice(since, "the estimate is now 112.00."))
  })
}

test "days that are waived just after an outage stay waived" {
  with_server(() => {
    (id, _) = in_progress()
    _ = tell(id, "wait-for-parts")
    pass(day)
    kill()
    move_clock(day)
    start([])

    expect mechanic().delete("/tickets/{id}/lines/0").status() == 200
    wait(10s)
    expect ticket(id).int_at("estimate_cents") == 10_000
  })
}

test "a ticket keeps its storage price, and a mechanic can waive the days but not edit them" {
  with_server(() => {
    (id, _) = in_progress()
    _ = tell(id, "wait-for-parts")
    kill()
    start(["STORAGE_CENTS_PER_DAY=900"])
    expect ticket(take_in("bo")).int_at("storage_cents_per_day") == 900

    pass(day)
    expect ticket(id).text_at("lines.0.kind") == "storage"
      and ticket(id).int_at("lines.0.total_cents") == 400
    path = "/tickets/{id}/lines/{ticket(id).int_at("lines.0.id")}"
    expect mechanic().put(path, line("part", 1)).text_at("code") == "storage_is_automatic"
    expect mechanic().delete(path).int_at("estimate_cents") == 10_000
  })
}

test "the server only starts with a storage price that's digits alone, and in range" {
  with_server(() => {
    not_digits: List<Text> = ["2.00", "2.", "2e2", "2.50", "+200", "-1", "-0", "2 00", "2_00", "２"]
    for price in not_digits + ["100000001", "9".repeat(30), " ", ""] {
      refused = scenarios.run_command("STORAGE_CENTS_PER_DAY='{price}'")
      expect refused.stderr.contains("STORAGE_CENTS_PER_DAY")
      expect refused.stderr.contains("whole cents") and refused.exit_code == 2
    }

    for price in ["200", "0200", " 200 ", "0", "100000000"] {
      kill()
      start(["STORAGE_CENTS_PER_DAY={price}"])
      expect ticket(take_in("bo")).int_at("storage_cents_per_day") == price.trim().to_int()
    }
  })
}

test "a ticket that's too dear for another storage day doesn't hold up the others" {
  with_server(() => {
    (dear, ann) = (take_in("ann"), confirmed("ann"))
    _ = mechanic().post("/tickets/{dear}/lines", line("part", 100_000_000, quantity: 10_000))
    _ = tell(dear, "quote")
    expect answer(ann, dear, "approve", 1_000_000_000_000).status() == 200
    usual = quoted("ann", 10_000)
    _ = answer(ann, usual, "approve", 10_000)
    _ = (tell(dear, "wait-for-parts"), tell(usual, "wait-for-parts"))

    for days in 1..=2 {
      pass(day)
      expect ticket(usual).int_at("estimate_cents") == 10_000 + days * 400
    }

    expect tell(dear, "receive-parts").int_at("estimate_cents") == 1_000_000_000_000
  })
}

test "whatever fails, a storage day is added once, and its pause is mailed" {
  set_time_limit(5m)
  with_server(() => {
    (id, _) = in_progress()
    _ = (add_part(id, 700), tell(id, "wait-for-parts"))
    since = checkpoint()
    move_clock(day - 2s)
    simulate(() => wait(3s))

    expect becomes_true(30m, () => has_notice(since, "the estimate is now 111.00."))
    seen = ticket(id)
    expect seen.text_at("status") == "paused" and seen.int_at("estimate_cents") == 11_100
  })
}

test "a storage day and a part that come together both count" {
  with_server(() => {
    (id, _) = in_progress()
    _ = tell(id, "wait-for-parts")
    move_clock(day - 1s)

    // The job looks twice a second, so some of these meet it. Neither they nor it alone would
    // pause.
    statuses = simulate(only: [], () => tasks.map_index(7, i => {
      wait(1s + 100ms * i)
      add_part(id, 100).status()
    }))

    wait(10s)
    expect statuses.all(status => status == 201)
    expect ticket(id).int_at("estimate_cents") == 11_100
      and ticket(id).text_at("status") == "paused"
  })
}

test "a mechanic's change and the storage job don't deadlock" {
  with_server(() => {
    (id, _) = in_progress()
    _ = tell(id, "wait-for-parts")
    kill()
    move_clock(day * 2)
    since = checkpoint()
    start([])

    wait(each(0ms, 1ms, 2ms, 3ms, 5ms))
    expect add_part(id, 100).int_at("estimate_cents") == 10_900
    wait(2s)
    expect not since.was_logged("deadlock")
  })
}

// ## Offers

fn open_offers(client: TestClient) -> List<Int> {
  column(client.get("/tickets"), "items", "open_offers")
}

test "an offer is shown with its total, and leaves the repair as it was" {
  with_server(() => {
    (id, ann) = in_progress(8_000)
    _ = quoted("bo", 500)
    made = offer_wheel(id)
    expect made.status() == 201
    expect made.body.replace(`,"address_changes":[]`, "") == ann.get("/tickets/{id}").body
    expect made.text_at("status") == "in_progress" and made.int_at("estimate_cents") == 8_000
    expect made.int_at("lines.size") == 1 and offers(made) == ["17000"]
    expect made.text_at("offers.0.reason") == "Cracked rim"
    expect made.json_at("offers.0.replaces") == "[]" and made.int_at("offers.0.lines.size") == 2
    expect made.json_at("offers.0.lines.1")
      == `{"kind":"labor","description":"Fitting","quantity":1,"unit_cents":2000,"total_cents":2000}`
    expect open_offers(mechanic()) == [0, 1] and open_offers(ann) == [1]

    service = made.int_at("lines.0.id")
    cheaper = offer(id, [line("labor", 2_500, quantity: 3)], replaces: [service])
    expect cheaper.json_at("offers.1.replaces") == "[{service}]"
    expect offers(add_part(id, 100)) == ["17100", "7600"] and open_offers(ann) == [2]
  })
}

test "an offer needs a mechanic, an open quote, and lines that make sense" {
  with_server(() => {
    (id, ann) = in_progress()
    (draft, bell) = (take_in("ann"), line("part", 500))
    others_line = add_part(draft, 100).int_at("lines.0.id")
    _ = tell(id, "wait-for-parts")
    pass(day)
    before = ticket(id)
    (storage_line, own_line) = (before.int_at("lines.0.id"), before.int_at("lines.1.id"))

    for lines in [List<Text>(), List.filled(21, bell), [line("storage", 1)], [line("part", -1)]] {
      expect offer(id, lines).status() == 400
    }

    for reason in ["", "x".repeat(201), "a\u{0}"] {
      expect offer(id, [bell], reason: reason).status() == 400
    }

    expect offer(id, [line("part", 1, description: "a\u{0}")]).status() == 400
    expect offer(id, [bell], replaces: [storage_line]).status() == 400
    expect offer(id, [bell], replaces: [own_line, own_line]).status() == 400
    expect offer(id, [bell], replaces: [own_line, others_line]).status() == 404
    expect offer(999, [bell]).status() == 404
    expect conflict(offer(draft, [bell])) == "wrong_status"

    body = new_offer([bell], reason: "é".repeat(200), replaces: "null")
    expect ann.post("/tickets/{id}/offers", body).status() == 403
    expect ticket(id).body == before.body
    expect mechanic().post("/tickets/{id}/offers", body).status() == 201
    expect offer(id, List.filled(20, bell)).status() == 201

    for work in ["receive-parts", "start", "finish"] { _ = tell(id, work) }
    expect conflict(offer(id, [bell])) == "wrong_status"
  })
}

test "an offer lapses when a line that it replaces is edited or removed, or its ticket closes" {
  with_server(() => {
    (id, ann) = (quoted("ann", 4_000), confirmed("ann"))
    _ = (add_part(id, 2_000), add_part(id, 1_000))
    ids = column(ticket(id), "lines", "id")
    _ = (offer_part(id, 1, ids[..2]), offer_part(id, 2, ids[2..]), offer_part(id, 3, ids[..1]))

    same_values = mechanic().put("/tickets/{id}/lines/{ids[1]}", line("part", 2_000))
    expect offers(same_values) == ["lapsed", "6002", "3003"]
    expect offers(mechanic().delete("/tickets/{id}/lines/{ids[2]}")) == ["lapsed", "lapsed", "2003"]
    expect open_offers(ann) == [1]

    closed = if each(true, false) { tell(id, "cancel") } else { answer(ann, id, "decline", 6_000) }
    expect offers(closed) == ["lapsed", "lapsed", "lapsed"] and open_offers(ann) == [0]
  })
}

test "saying no to an offer leaves the repair to be finished" {
  with_server(() => {
    (id, ann) = in_progress(8_000)
    rejected = reject(ann, id, offer_wheel(id).int_at("offers.0.id"))
    expect rejected.status() == 200 and offers(rejected) == ["rejected"]
    expect rejected.text_at("status") == "in_progress"
    expect rejected.int_at("estimate_cents") == 8_000 and rejected.int_at("approvals.size") == 1
    finished = tell(id, "finish")
    expect finished.text_at("status") == "finished" and offers(finished) == ["rejected"]
  })
}

test "only its customer rejects an offer, only a mechanic withdraws it, and it ends once" {
  with_server(() => {
    ((id, ann), bo) = (in_progress(), confirmed("bo"))
    (first, second, third) = (offer_part(id, 1), offer_part(id, 2), offer_part(id, 3))
    other = quoted("ann", 500)
    expect reject(mechanic(), id, first).status() == 403
    expect end_offer(ann, id, first, "withdraw").status() == 403
    expect reject(bo, id, first).status() == 404
      and reject(bo, quoted("bo", 1), first).status() == 404
    expect reject(ann, other, first).status() == 404 and withdraw(other, first).status() == 404

    expect offers(reject(ann, id, first)) == ["rejected", "10002", "10003"]
    expect offers(withdraw(id, second)) == ["rejected", "withdrawn", "10003"]
    expect conflict(withdraw(id, first)) == "offer_closed"
    expect conflict(reject(ann, id, second)) == "offer_closed"

    _ = tell(id, "finish")
    for ended in [first, second, third] {
      expect conflict(withdraw(id, ended)) == "offer_closed"
      expect conflict(reject(ann, id, ended)) == "offer_closed"
      expect conflict(accept(ann, id, ended, 10_003)) == "offer_closed"
    }

    expect offers(ticket(id)) == ["rejected", "withdrawn", "lapsed"]
    expect withdraw(id, 999).status() == 404 and reject(ann, id, 999).status() == 404
  })
}

test "accepting an offer adds its lines and approves the whole total, and the work goes on" {
  with_server(() => {
    ((id, ann), bo) = (in_progress(8_000), confirmed("bo"))
    wheel = offer_wheel(id).int_at("offers.0.id")
    expect conflict(accept(ann, id, wheel, 9_000)) == "total_changed"
    expect accept(bo, id, wheel, 17_000).status() == 404
    expect accept(mechanic(), id, wheel, 17_000).status() == 403
    expect accept(ann, quoted("ann", 8_000), wheel, 17_000).status() == 404

    retrying = ann.with_header("idempotency-key", "wheel")
    accepted = accept(retrying, id, wheel, 17_000)
    expect accepted.status() == 200 and accepted.text_at("status") == "in_progress"
    expect line_totals(accepted) == [8_000, 7_000, 2_000] and offers(accepted) == ["accepted"]
    expect accepted.text_at("lines.2.kind") == "labor"
      and accepted.text_at("lines.2.description") == "Fitting"
    expect approved_totals(accepted) == [8_000, 17_000]
    expect accept(retrying, id, wheel, 17_000).body == accepted.body
    expect conflict(accept(ann, id, wheel, 17_000)) == "offer_closed"

    expect add_part(id, 1_700).text_at("status") == "in_progress"
    expect add_part(id, 1).text_at("status") == "paused"
  })
}

test "accepting one offer approves a quote, and another's total follows" {
  with_server(() => {
    (id, ann) = (quoted("ann", 8_000), confirmed("ann"))
    (wheel, pads) = (offer_part(id, 9_000), offer_part(id, 1_500))
    expect offers(ticket(id)) == ["17000", "9500"]

    accepted = accept(ann, id, pads, 9_500)
    expect accepted.text_at("status") == "approved" and approved_totals(accepted) == [9_500]
    expect offers(accepted) == ["18500", "accepted"]
    expect conflict(accept(ann, id, wheel, 17_000)) == "total_changed"
    expect approved_totals(accept(ann, id, wheel, 18_500)) == [9_500, 18_500]
  })
}

test "choosing the cheaper of two substitutes lowers the limit, and storage keeps its clock" {
  with_server(() => {
    kill()
    start(["STORAGE_CENTS_PER_DAY=200"])
    (id, ann) = (quoted("ann", 4_000), confirmed("ann"))
    chain = add_part(id, 3_000).int_at("lines.1.id")
    _ = (answer(ann, id, "approve", 7_000), tell(id, "wait-for-parts"))
    pass(60h)
    (_, cheaper) = (offer_part(id, 4_500, [chain]), offer_part(id, 2_500, [chain]))
    expect ticket(id).int_at("estimate_cents") == 7_400 and offers(ticket(id)) == ["8900", "6900"]

    accepted = accept(ann, id, cheaper, 6_900)
    expect offers(accepted) == ["lapsed", "accepted"]
      and line_totals(accepted) == [400, 4_000, 2_500]
    expect accepted.text_at("status") == "approved"
      and accepted.json_at("is_waiting_for_parts") == "true"

    for (time, cents, status) in [
      (11h, 6_900, "approved"),
      (1h, 7_100, "approved"),
      (day * 2, 7_500, "approved"),
      (day, 7_700, "paused"),
    ] {
      pass(time)
      expect ticket(id).int_at("estimate_cents") == cents and ticket(id).text_at("status") == status
    }
  })
}

test "an offer ends a pause if it's accepted, and not if it's rejected" {
  with_server(() => {
    (id, ann) = (quoted("ann", 4_000), confirmed("ann"))
    fork = add_part(id, 6_000).int_at("lines.1.id")
    _ = answer(ann, id, "approve", 10_000)
    _ = mechanic().put("/tickets/{id}/lines/{fork}", line("part", 9_000))
    cheaper = offer_part(id, 6_500, replaces: [fork])
    expect offers(ticket(id)) == ["10500"]

    if each(true, false) {
      accepted = accept(ann, id, cheaper, 10_500)
      expect accepted.text_at("status") == "approved"
      expect approved_totals(accepted) == [10_000, 10_500]
      expect tell(id, "start").text_at("status") == "in_progress"
    } else {
      rejected = reject(ann, id, cheaper)
      expect rejected.text_at("status") == "paused" and rejected.int_at("estimate_cents") == 13_000
    }
  })
}

test "an offer that's accepted just after an outage doesn't skip its storage days" {
  with_server(() => {
    (id, ann) = in_progress()
    _ = tell(id, "wait-for-parts")
    bell = offer_part(id, 500)
    kill()
    move_clock(day * 7)
    start([])

    // The third day pauses the ticket, and the rest are free.
    expect conflict(accept(ann, id, bell, 10_500)) == "total_changed"
    accepted = accept(ann, id, bell, 11_700)
    expect accepted.text_at("status") == "approved"
      and line_totals(accepted) == [1_200, 10_000, 500]
    pass(23h)
    expect ticket(id).int_at("estimate_cents") == 11_700
  })
}

test "an offer that no longer fits is refused, and stays open" {
  with_server(() => {
    (id, ann) = (quoted("ann", 0), confirmed("ann"))
    for _ in 1..10 { _ = accept(ann, id, offer_washers(id, 20), 0) }
    _ = accept(ann, id, offer_washers(id, 18), 0)
    at_199 = offer_washers(id, 1)
    full = add_part(id, 0)
    expect full.int_at("lines.size") == 200
    expect conflict(offer(id, [line("part", 0)])) == "too_many_lines"
    expect conflict(accept(ann, id, at_199, 0)) == "too_many_lines"
    expect ticket(id).body == full.body and offers(full).last() == "0"
    swap = offer_part(id, 1, replaces: [full.int_at("lines.0.id")])
    expect accept(ann, id, swap, 1).int_at("lines.size") == 200

    dear = quoted("ann", 0)
    most = offer(dear, [line("part", 100_000_000, quantity: 10_000)]).int_at("offers.0.id")
    expect offers(add_part(dear, 1)) == ["1000000000001"]
    expect conflict(accept(ann, dear, most, 1_000_000_000_001)) == "estimate_too_large"
    expect offers(ticket(dear)) == ["1000000000001"]
  })
}

test "a request that's wrong in two ways gets the refusal that comes first" {
  with_server(() => {
    (id, ann) = (take_in("ann"), confirmed("ann"))
    _ = tell(id, "quote")
    most = last_offer_id(offer(id, [line("part", 100_000_000, quantity: 10_000)]))
    _ = add_part(id, 1)
    expect conflict(accept(ann, id, most, 1_000_000_000_000)) == "total_changed"

    // The ticket has no storage line.
    replacing = offer(id, [line("part", 1)], replaces: [0])
    expect replacing.status() == 400 and replacing.text_at("code") == "storage_is_automatic"
    expect mechanic().put("/tickets/{id}/lines/0", line("part", 1)).status() == 404
    expect mechanic().delete("/tickets/{id}/lines/0").status() == 404

    _ = tell(id, "cancel")
    expect conflict(mechanic().delete("/tickets/{id}/lines/999")) == "wrong_status"
    expect conflict(mechanic().post("/tickets/{id}/lines", line("storage", 1))) == "wrong_status"
    expect withdraw(id, 999).status() == 404
  })
}

fn offer_washers(id: Int, count: Size) -> Int {
  last_offer_id(offer(id, List.filled(count, line("part", 0))))
}

test "if an offer is accepted just as it's withdrawn, all of one happens and none of the other" {
  with_server(() => {
    (id, ann) = in_progress(8_000)
    wheel = offer_wheel(id).int_at("offers.0.id")
    delay = each(0ms, 1ms, 50ms)
    (accepted, withdrawn) = simulate(
      only: [],
      () => tasks.all(
        () => accept(ann, id, wheel, 17_000),
        () => {
          wait(delay)
          withdraw(id, wheel)
        },
      ),
    )

    now = ticket(id)
    if accepted.status() == 200 {
      expect conflict(withdrawn) == "offer_closed" and offers(now) == ["accepted"]
      expect line_totals(now) == [8_000, 7_000, 2_000] and approved_totals(now) == [8_000, 17_000]
    } else {
      expect conflict(accepted) == "offer_closed" and withdrawn.status() == 200
      expect offers(now) == ["withdrawn"]
      expect line_totals(now) == [8_000] and approved_totals(now) == [8_000]
    }
  })
}

test "the customer is mailed each offer, with what it adds, replaces and costs" {
  with_server(() => {
    (id, _) = in_progress(8_000)
    _ = add_part(id, 300)
    wait(2s)
    since = checkpoint()
    service = offer_wheel(id).int_at("lines.0.id")
    expect becomes_true(20s, () => offer_mails(since).size == 1)
    _ = offer(id, [line("labor", 7_450, description: "Tune-up")], replaces: [service])
    expect becomes_true(20s, () => offer_mails(since).size == 2)
    expect consistently(5s, () => since.outgoing_calls("MAIL").size == 2)

    mails = offer_mails(since).map(mail => mail.lines().join("\n"))
    for words in [
      "Cracked rim",
      "We would add:\n- Wheel: 1 x 70.00 = 70.00\n- Fitting: 1 x 20.00 = 20.00\n\nIt costs 90.00 more.",
      "Accepting it approves the whole new total",
      "Saying no doesn't cancel the repair.",
      "https://shop.example.com/repairs",
    ] {
      expect mails[0].contains(words)
    }

    expect mails[1].contains(
      "- Tune-up: 1 x 74.50 = 74.50\nIn place of:\n- A new chain: 1 x 80.00 = 80.00\n\nIt costs 5.50 less."
    )
  })
}

test "after an outage, only the offers that are still open are mailed" {
  with_server(() => {
    (id, ann) = in_progress()
    other = quoted("ann", 500)
    set_peer("smtp", :down)
    service = ticket(id).int_at("lines.0.id")
    ids = [offer_part(id, 1, replaces: [service]), offer_part(id, 2), offer_part(id, 3)]
    edited = mechanic().put("/tickets/{id}/lines/{service}", line("part", 10_500))
    expect offers(edited) == ["lapsed", "10502", "10503"]
    _ = withdraw(id, ids[1])
    expect offers(tell(id, "finish")) == ["lapsed", "withdrawn", "lapsed"]
    for ended in ids {
      expect conflict(accept(ann, id, ended, 10_503)) == "offer_closed"
    }

    _ = (reject(ann, other, offer_part(other, 4)), accept(ann, other, offer_part(other, 5), 505))
    _ = offer_part(other, 6)
    wait(5s)
    kill()

    set_peer("smtp", :ok)
    since = checkpoint()
    start([])
    expect becomes_true(5m, () => test_db.rows("select status from st_jobs").is_empty())
    expect offer_mails(since).size == 1 and offer_mails(since)[0].contains("0.06 more")
  })
}

test "an offer's mail is tried again after a rejection, every 6 hours for 30 days" {
  with_server(() => {
    (id, _) = in_progress()
    wait(2s)
    set_peer("smtp", :status(550))
    since = checkpoint()
    _ = offer_wheel(id)
    tries = "the mail for ticket {id} will be tried again"
    for (time, expected) in [(0h, 1), (5h, 1), (1h, 2), (day * 29, 3)] {
      pass(time)
      expect since.log_lines().count(logged => logged.contains(tries)) == expected
    }

    set_peer("smtp", :ok)
    recovered = checkpoint()
    pass(6h)
    expect offer_mails(recovered).size == 1
  })
}

test "whatever fails, a retried offer is made once and mailed" {
  set_time_limit(5m)
  with_server(() => {
    id = quoted("ann", 10_000)
    wait(2s)
    retrying = mechanic().with_header("idempotency-key", "bell")
    body = new_offer([line("part", 500)], reason: "No bell")
    since = checkpoint()
    simulate(() => { _ = retrying.post("/tickets/{id}/offers", body) })

    expect offers(retrying.post("/tickets/{id}/offers", body)) == ["10500"]
    expect becomes_true(30m, () => not offer_mails(since).is_empty())
  })
}

// ## Correcting an address

fn expect_only_ann_mailed(since: Checkpoint, totals: List<Int>, offer_count: Int) {
  _ = after_mail_is_sent()
  expect mailed_totals(since) == totals and offer_mails(since).size == offer_count
  expect since.outgoing_calls("MAIL").size == totals.size + offer_count
}

test "a corrected draft keeps all but its address, and its quote goes to the new one" {
  with_server(() => {
    (since, id) = (checkpoint(), take_in("anne"))
    before = add_part(id, 3_000)
    corrected = correct(id, "Ann@Example.com")
    expect corrected.status() == 200 and corrected.text_at("status") == "draft"
    expect address_changes(corrected) == ["anne@example.com to ann@example.com by max"]
    expect corrected.body.replace(corrected.json_at("address_changes"), "[]")
      == before.body.replace("anne@example.com", "ann@example.com")
    expect consistently(5s, () => since.outgoing_calls("MAIL").is_empty())

    _ = tell(id, "quote")
    expect becomes_true(20s, () => mailed_totals(since) == [3_000])
    expect consistently(5s, () => since.outgoing_calls("MAIL").size == 1)
  })
}

test "a corrected quote moves from the old address to the new one" {
  with_server(() => {
    (id, ann, anne) = (quoted("anne", 8_000), confirmed("ann"), confirmed("anne"))
    since = after_mail_is_sent()
    expect correct_to_ann(id).text_at("status") == "quoted"
    expect_only_ann_mailed(since, totals: [8_000], offer_count: 0)

    expect listed_ids(ann) == [id] and listed_ids(anne).is_empty()
    expect anne.get("/tickets/{id}").status() == 404
    for decision in ["approve", "decline"] {
      expect answer(anne, id, decision, 8_000).status() == 404
    }

    approved = answer(ann, id, "approve", 8_000)
    expect approved_totals(approved) == [8_000]
    expect approved.text_at("approvals.0.email") == "ann@example.com"
  })
}

test "a corrected ticket's offers are the new address's to answer" {
  with_server(() => {
    (id, ann, anne) = (quoted("anne", 8_000), confirmed("ann"), confirmed("anne"))
    wheel = last_offer_id(offer_wheel(id))
    _ = withdraw(id, offer_part(id, 1_500))
    since = after_mail_is_sent()
    expect offers(correct_to_ann(id)) == ["17000", "withdrawn"]
    expect_only_ann_mailed(since, totals: [8_000], offer_count: 1)
    expect offer_mails(since)[0].contains("- Wheel: 1 x 70.00")

    expect reject(anne, id, wheel).status() == 404
    expect accept(anne, id, wheel, 17_000).status() == 404
    expect accept(ann, id, wheel, 17_000).text_at("status") == "approved"
  })
}

test "mail that was waiting for the relay goes once to the corrected address" {
  with_server(() => {
    set_peer("smtp", :down)
    id = quoted("anne", 8_000)
    _ = offer_wheel(id)
    wait(5s)
    _ = correct_to_ann(id)

    set_peer("smtp", :ok)
    expect_only_ann_mailed(checkpoint(), totals: [8_000], offer_count: 1)
  })
}

test "mail that the wrong address bounced goes to the corrected one at once, and only once" {
  with_server(() => {
    set_peer("smtp", :status(550))
    id = quoted("anne", 8_000)
    _ = offer_wheel(id)
    wait(5s)

    set_peer("smtp", :ok)
    since = checkpoint()
    _ = correct_to_ann(id)
    expect becomes_true(20s, () => since.outgoing_calls("MAIL ann@example.com").size == 2)
    pass(6h)
    expect_only_ann_mailed(since, totals: [8_000], offer_count: 1)
  })
}

test "waiting mail goes once to an address that's changed and changed back" {
  with_server(() => {
    set_peer("smtp", :down)
    id = quoted("ann", 8_000)
    _ = (offer_wheel(id), correct(id, "anne@example.com"), correct_to_ann(id))

    set_peer("smtp", :ok)
    expect_only_ann_mailed(checkpoint(), totals: [8_000], offer_count: 1)
  })
}

test "a correction leaves another ticket's waiting mail alone" {
  with_server(() => {
    set_peer("smtp", :down)
    id = quoted("ann", 8_000)
    _ = (offer_wheel(id), offer_wheel(quoted("ann", 700)))
    _ = correct(id, "bo@example.com")
    set_peer("smtp", :ok)
    since = checkpoint()
    _ = after_mail_is_sent()
    expect mailed_totals(since) == [700] and offer_mails(since).size == 1
    expect since.outgoing_calls("MAIL bo@example.com").size == 2
  })
}

test "whatever fails, a retried correction is made and mailed" {
  set_time_limit(5m)
  with_server(() => {
    id = quoted("anne", 8_000)
    _ = offer_wheel(id)
    retrying = mechanic().with_header("idempotency-key", "typo")
    since = after_mail_is_sent()
    simulate(() => { _ = correct(id, "ann@example.com", retrying) })

    retried = correct(id, "ann@example.com", retrying)
    expect retried.text_at("email") == "ann@example.com"
    expect address_changes(retried) == ["anne@example.com to ann@example.com by max"]
    expect becomes_true(30m, () => has_notice(since, "80.00") and not offer_mails(since).is_empty())
    expect since.outgoing_calls("MAIL anne@example.com").is_empty()
  })
}

test "giving the address that a ticket has changes nothing and mails nothing" {
  with_server(() => {
    (id, anne) = (quoted("anne", 8_000), confirmed("anne"))
    _ = offer_wheel(id)
    if each(false, true) { _ = (answer(anne, id, "approve", 8_000), tell(id, "start")) }
    wait(5s)

    (since, before) = (checkpoint(), ticket(id))
    same = correct(id, "ANNE@example.com")
    expect same.status() == 200 and same.body == before.body
    expect consistently(5s, () => since.outgoing_calls("MAIL").is_empty())
  })
}

test "a correction needs a mechanic, a real address and an open ticket" {
  with_server(() => {
    (id, ann, anne) = (take_in("anne"), confirmed("ann"), confirmed("anne"))
    for email in ["ann@gmail", ""] { expect correct(id, email).status() == 400 }
    for customer in [ann, anne] {
      expect correct(id, "ann@example.com", customer).status() == 403
    }

    expect correct(id, "ann@example.com", anonymous()).status() == 401
    expect correct_to_ann(999).status() == 404

    (declined, finished) = (quoted("anne", 100), quoted("anne", 100))
    _ = (answer(anne, declined, "decline", 100), answer(anne, finished, "approve", 100))
    _ = (tell(id, "cancel"), tell(finished, "start"), tell(finished, "finish"))
    for closed in [id, declined, finished] {
      expect conflict(correct_to_ann(closed)) == "wrong_status"
      expect conflict(correct(closed, "anne@example.com")) == "wrong_status"
      expect ticket(closed).text_at("email") == "anne@example.com"
    }
  })
}

test "a correction leaves the old address its session and its own tickets" {
  with_server(() => {
    (id, hers) = (quoted("anne", 8_000), quoted("anne", 500))
    (ann, anne) = (confirmed("ann"), confirmed("anne"))
    _ = correct_to_ann(id)
    expect listed_ids(anne) == [hers] and anne.get("/tickets/{hers}").status() == 200
    expect answer(anne, hers, "approve", 500).text_at("status") == "approved"
    expect listed_ids(ann) == [id] and ann.get("/tickets/{hers}").status() == 404
  })
}

test "an approval by the old address is kept, but no work goes on until the new one approves" {
  with_server(() => {
    (id, ann, anne) = (quoted("anne", 8_000), confirmed("ann"), confirmed("anne"))
    wheel = last_offer_id(offer_wheel(id))
    _ = accept(anne, id, wheel, 17_000)
    (was, status) = each(("approved", "quoted"), ("in_progress", "quoted"), ("paused", "paused"))
    if was != "approved" { _ = tell(id, "start") }
    before = add_part(id, if was == "paused" { 5_000 } else { 0 })
    expect before.text_at("status") == was

    since = after_mail_is_sent()
    corrected = correct_to_ann(id)
    expect corrected.text_at("status") == status and corrected.json_at("approved_cents") == "null"
    for kept in ["lines", "estimate_cents", "approvals", "offers"] {
      expect corrected.json_at(kept) == before.json_at(kept)
    }

    for work in ["start", "finish"] { expect conflict(tell(id, work)) == "wrong_status" }
    total = before.int_at("estimate_cents")
    expect_only_ann_mailed(since, totals: [total], offer_count: 0)
    expect not has_notice(since, "You last approved")

    approved = answer(ann, id, "approve", total)
    expect approved_totals(approved) == [17_000, total]
    expect ticket(id).json_at("approvals.0") == before.json_at("approvals.0")
    expect approved.text_at("approvals.1.email") == "ann@example.com"
    expect tell(id, "start").text_at("status") == "in_progress"
  })
}

test "a correction keeps the storage days that were due, and stops storage until it's approved" {
  with_server(() => {
    (id, ann) = (quoted("anne", 10_000), confirmed("ann"))
    _ = (answer(confirmed("anne"), id, "approve", 10_000), tell(id, "wait-for-parts"))
    kill()
    move_clock(60h)
    start(["STORAGE_CENTS_PER_DAY=900"])

    corrected = correct_to_ann(id)
    expect line_totals(corrected) == [800, 10_000] and corrected.text_at("status") == "quoted"
    expect corrected.json_at("is_waiting_for_parts") == "true"
    pass(day * 2)
    expect answer(ann, id, "approve", 10_800).status() == 200
    pass(day)
    expect line_totals(ticket(id)) == [1_200, 10_000]
  })
}

test "a retry from before a correction neither undoes it nor shows the old address the ticket" {
  with_server(() => {
    id = quoted("an", 8_000)
    max = mechanic().with_header("idempotency-key", "first")
    anne = confirmed("anne").with_header("idempotency-key", "approval")
    _ = correct(id, "anne@example.com", max)
    expect answer(anne, id, "approve", 8_000).status() == 200

    corrected = correct_to_ann(id)
    expect conflict(answer(anne, id, "approve", 8_000)) == "already_done"
    expect correct(id, "anne@example.com", max).body == corrected.body
  })
}

test "an approval that races a correction and a start never leaves the work going" {
  with_server(() => {
    (id, anne) = (quoted("anne", 8_000), confirmed("anne"))
    delay = each(0ms, 1ms, 50ms)
    (approval, correction, _) = simulate(
      only: [],
      () => tasks.all(
        () => answer(anne, id, "approve", 8_000).status(),
        () => {
          wait(delay)
          correct_to_ann(id).status()
        },
        () => {
          wait(delay)
          tell(id, "start").status()
        },
      ),
    )

    now = ticket(id)
    expect correction == 200 and now.text_at("email") == "ann@example.com"
    expect now.text_at("status") == "quoted" and now.json_at("approved_cents") == "null"

    // It's 409 if the approval was saved, and the ticket had moved before it could be shown.
    expect approval is 200 | 404 | 409
    expect now.int_at("approvals.size") == if approval == 404 { 0 } else { 1 }
  })
}

// ## The record of a ticket's addresses

const bo_to_ann: Text = "bo@example.com to ann@example.com by max"

test "correcting the wrong ticket leaves a record of its address, so it can be put back" {
  with_server(() => {
    id = quoted("bo", 8_000)
    expect ticket(id).json_at("address_changes") == "[]"
    move_clock(1h)
    (earliest, corrected, latest) = (Clock.now(), correct(id, "Ann@Example.com"), Clock.now())
    expect address_changes(corrected) == [bo_to_ann]
    changed_at = json.decode<Moment>(corrected.json_at("address_changes.0.changed_at"))
    expect earliest <= changed_at <= latest

    kill()
    start([])
    expect mia().get("/tickets/{id}").body == corrected.body
    restored = correct(id, "bo@example.com", mia())
    expect address_changes(restored) == [bo_to_ann, "ann@example.com to bo@example.com by mia"]
    expect restored.json_at("address_changes.0") == corrected.json_at("address_changes.0")
    expect tell(id, "cancel").json_at("address_changes") == restored.json_at("address_changes")
    expect not mechanic().get("/tickets").contains("address_changes")
  })
}

test "a correction that's refused, repeated or changes nothing adds nothing to the record" {
  with_server(() => {
    id = take_in("bo")
    expect correct(id, "BO@example.com").status() == 200
      and correct(id, "ann@gmail").status() == 400
    expect correct(id, "ann@example.com", confirmed("bo")).status() == 403
    expect address_changes(ticket(id)).is_empty()

    retrying = mechanic().with_header("idempotency-key", "typo")
    for _ in 0..2 {
      expect address_changes(correct(id, "ann@example.com", retrying)) == [bo_to_ann]
    }

    _ = tell(id, "cancel")
    expect conflict(correct(id, "bo@example.com")) == "wrong_status"
    expect address_changes(ticket(id)) == [bo_to_ann]
  })
}

test "corrections that race are each recorded with the address that they replaced" {
  with_server(() => {
    id = take_in("bo")
    (maxs, mias) = simulate(
      only: [],
      () => tasks.all(() => correct_to_ann(id), () => correct(id, "anne@example.com", mia())),
    )

    expect maxs.status() == 200 and mias.status() == 200
    now = ticket(id)
    expect address_changes(now)
      == if now.text_at("email") == "anne@example.com" {
        [bo_to_ann, "ann@example.com to anne@example.com by mia"]
      } else {
        ["bo@example.com to anne@example.com by mia", "anne@example.com to ann@example.com by max"]
      }
  })
}

// ## Other customers' addresses

test "a customer sees another address's approval, but not that address" {
  with_server(() => {
    (id, ann, anne) = (quoted("anne", 8_000), confirmed("ann"), confirmed("anne"))
    given_at = approved_at(answer(anne, id, "approve", 8_000), 0)
    _ = correct_to_ann(id)
    seen = ann.get("/tickets/{id}")
    expect approvers(seen) == ["null"] and approved_totals(seen) == [8_000]
    expect approved_at(seen, 0) == given_at

    retrying = ann.with_header("idempotency-key", "approval")
    approved = answer(retrying, id, "approve", 8_000)
    expect approvers(approved) == ["null", "ann@example.com"]
    expect approvers(ticket(id)) == ["anne@example.com", "ann@example.com"]

    _ = correct(id, "anne@example.com")
    expect approvers(anne.get("/tickets/{id}")) == ["anne@example.com", "null"]

    _ = correct_to_ann(id)
    for reply in [
      seen,
      approved,
      answer(retrying, id, "approve", 8_000),
      reject(ann, id, offer_part(id, 500)),
      accept(ann, id, offer_part(id, 600), 8_600),
      answer(ann, add_part(id, 5_000).int_at("id"), "decline", 13_600),
      ann.get("/tickets"),
    ] {
      expect reply.status() == 200
      expect not reply.contains("anne@example.com") and not reply.contains("address_changes")
    }
  })
}

// ## The total in an offer's mail

// Waits for the one offer that's mailed to this customer.
fn offer_mail(since: Checkpoint, name: Str = "ann") -> Text {
  _ = after_mail_is_sent()
  mails = offer_mails(since, name)
  expect mails.size == 1
  copy mails[0]
}

test "a free offer's mail shows the rise that accepting it would approve" {
  with_server(() => {
    (id, ann) = in_progress(8_000)
    expect add_part(id, 30_000).text_at("status") == "paused"
    (since, bell) = (checkpoint(), offer_part(id, 0))
    mail = offer_mail(since)
    expect mail.contains("It costs the same.")
    expect mail.contains(
      "The total if accepted is 380.00 for now, and may still move. You last approved 80.00."
    )

    expect conflict(accept(ann, id, bell, 8_000)) == "total_changed"
    expect accept(ann, id, bell, 38_000).text_at("status") == "approved"
  })
}

test "an offer's mail names no approval before the first, and isn't sent again if its total moves" {
  with_server(() => {
    (since, id) = (checkpoint(), quoted("ann", 8_000))
    _ = offer_part(id, 2_500, replaces: [add_part(id, 3_000).int_at("lines.1.id")])
    mail = offer_mail(since)
    expect mail.contains("5.00 less") and offer_amounts(mail) == (10_500, none)

    _ = add_part(id, 100)
    expect offer_mail(since) == mail
  })
}

test "an offer's mail only names an approval by the address that it goes to" {
  with_server(() => {
    (since, id) = (checkpoint(), quoted("anne", 8_000))
    _ = (answer(confirmed("anne"), id, "approve", 8_000), offer_wheel(id))
    annes = offer_mail(since, "anne")
    expect annes.contains("90.00 more") and offer_amounts(annes) == (17_000, 8_000)

    _ = correct_to_ann(id)
    expect offer_amounts(offer_mail(since)) == (17_000, none)
  })
}

type Hours = Int where 0 <= it <= 240

// The storage job and the mail's job start together, so the mail may be written before the days
// that are due have been added. Accepting adds them first. Three would pause the cheaper ticket.
test "after any outage, the total in an offer's mail is the one to accept" (
  down: Hours,
  is_dear: Bool,
) {
  set_time_limit(5m)
  with_server(() => {
    approved = if is_dear { 100_000 } else { 10_000 }
    (id, ann) = in_progress(approved)
    _ = (tell(id, "wait-for-parts"), after_mail_is_sent())
    set_peer("smtp", :down)
    bell = offer_part(id, 500)
    wait(2s)
    kill()

    move_clock(1h * down)
    set_peer("smtp", :ok)
    since = checkpoint()
    start([])
    (total, last_approved) = offer_amounts(offer_mail(since))
    expect last_approved == approved
    expect total is some(cents)
      and approved_totals(accept(ann, id, bell, cents)) == [approved, cents]
  })
}

// ## The words of each mail

// Quotes Ann's service and two tires, and returns her ticket.
fn quoted_tourer(storage_cents_per_day: Int) -> Int {
  kill()
  start(["STORAGE_CENTS_PER_DAY={storage_cents_per_day}"])
  id = mechanic().post("/tickets", new_ticket("ann@example.com")).int_at("id")
  _ = mechanic().post("/tickets/{id}/lines", line("labor", 8_000, description: "Service"))
  tires = line("part", 1_500, quantity: 2, description: "Tire")
  _ = (mechanic().post("/tickets/{id}/lines", tires), tell(id, "quote"))
  id
}

fn expect_one_mail(since: Checkpoint, subject: Str, text: Str) {
  _ = after_mail_is_sent()
  mails = since.outgoing_calls("MAIL")
  expect mails.size == 1 and mails[0].header("subject") == subject
  expect mails[0].body.lines().join("\n") == text
}

test "a quote's mail lists the lines, and gives the price of storage unless it's free" {
  with_server(() => {
    (price, storage) = each(
      (200, " Once you approve, each day of waiting for parts adds 2.00 for storage."),
      (0, ""),
    )
    (since, id) = (checkpoint(), quoted_tourer(price))
    expect_one_mail(
      since,
      "Please approve 110.00 for bike repair {id}",
      """
        Our estimate for your bike is 110.00.{storage}

        Ticket {id}: Red tourer
        - Service: 1 x 80.00 = 80.00
        - Tire: 2 x 15.00 = 30.00

        We won't do any work until you approve that total. To approve or decline it, confirm this address at
        https://shop.example.com/repairs
        """,
    )
  })
}

test "a pause's mail gives the last approval, and lists the storage days first" {
  with_server(() => {
    (id, ann) = (quoted_tourer(200), confirmed("ann"))
    since = after_mail_is_sent()
    _ = (answer(ann, id, "approve", 11_000), tell(id, "wait-for-parts"))
    pass(day * 6)
    expect_one_mail(
      since,
      "Please approve 122.00 for bike repair {id}",
      """
        Work on your bike is paused. You last approved 110.00, and the estimate is now 122.00. Once you approve, each day of waiting for parts adds 2.00 for storage.

        Ticket {id}: Red tourer
        - Storage days: 6 x 2.00 = 12.00
        - Service: 1 x 80.00 = 80.00
        - Tire: 2 x 15.00 = 30.00

        We won't do any work until you approve that total. To approve or decline it, confirm this address at
        https://shop.example.com/repairs
        """,
    )
  })
}

test "an offer's mail gives what it replaces, the total if accepted and the last approval" {
  with_server(() => {
    (id, ann) = (quoted_tourer(200), confirmed("ann"))
    approved = answer(ann, id, "approve", 11_000)
    waiting = tell(id, "wait-for-parts")
    pass(day * 6)
    since = after_mail_is_sent()
    plain = line("part", 1_200, quantity: 2, description: "Plain tire")
    made = offer(id, [plain], replaces: [waiting.int_at("lines.1.id")], reason: "In stock now")
    expect_one_mail(
      since,
      "An offer for bike repair {id}",
      """
        Ticket {id}: Red tourer
        We have an offer for you: In stock now

        We would add:
        - Plain tire: 2 x 12.00 = 24.00
        In place of:
        - Tire: 2 x 15.00 = 30.00

        It costs 6.00 less. Accepting it approves the whole new total for the repair. Saying no doesn't cancel the repair.

        The total if accepted is 116.00 for now, and may still move. You last approved 110.00.

        To see that total, and accept or reject the offer, confirm this address at
        https://shop.example.com/repairs
        """,
    )

    // That count is only for the mail jobs.
    for reply in [approved, waiting, made] { expect not reply.contains("corrections") }
    for client in [ann, mechanic()] {
      for path in ["/tickets", "/tickets/{id}"] {
        expect not client.get(path).contains("corrections")
      }
    }
  })
}

// ## Blank text

// Each place where a mechanic types words, and where the reply shows them.
table Field     | shown_at: Str {
  bike          | "bike"
  problem       | "problem"
  added_line    | "lines.1.description"
  replaced_line | "lines.0.description"
  reason        | "offers.0.reason"
  offered_line  | "offers.0.lines.1.description"
}

// Sends a request that's in order, apart from these words.
fn type_into(field: Field, id: Int, words: Str) -> Reply {
  (bell, described) = (line("part", 500), line("part", 500, description: words))
  match field {
    :bike => mechanic().post("/tickets", new_ticket("ann@example.com", bike: words))
    :problem => mechanic().post("/tickets", new_ticket("ann@example.com", problem: words))
    :added_line => mechanic().post("/tickets/{id}/lines", described)
    :replaced_line =>
      mechanic().put("/tickets/{id}/lines/{ticket(id).int_at("lines.0.id")}", described)
    :reason => offer(id, [bell], reason: words)
    :offered_line => offer(id, [bell, described])
  }
}

fn expect_refused(field: Field, id: Int, words: Str) {
  before = ticket(id).body
  expect type_into(field, id, words).status() == 400
  expect ticket(id).body == before and listed_ids(mechanic()) == [id]
}

test "blank text is refused, and spaces around words are kept" {
  with_server(() => {
    id = quoted("ann", 8_000)
    expect_refused(:added_line, id, "\t")
    expect_refused(:replaced_line, id, "\u{a0}")
    expect_refused(:bike, id, "   ")
    expect_refused(:problem, id, " \n")
    expect_refused(:reason, id, " ")
    expect_refused(:offered_line, id, "  ")

    added = type_into(:added_line, id, " Chain ")
    expect added.status() == 201 and ticket(id).text_at("lines.1.description") == " Chain "
  })
}

test "the longest text is counted in characters" {
  with_server(() => {
    id = take_in("ann")
    for (field, most) in [(Field.bike, 200), (:added_line, 200), (:problem, 4_000)] {
      expect type_into(field, id, "é".repeat(most)).status() == 201
      expect type_into(field, id, "é".repeat(most + 1)).status() == 400
    }
  })
}

// Unicode's White_Space property, written out so that it doesn't come from the server's library.
const white_space: Text =
  "\t\n\u{b}\u{c}\r \u{85}\u{a0}\u{1680}\u{2028}\u{2029}\u{202f}\u{205f}\u{3000}"
    + "\u{2000}\u{2001}\u{2002}\u{2003}\u{2004}\u{2005}\u{2006}\u{2007}\u{2008}\u{2009}\u{200a}"

// All but the first are hard to see too, but they aren't white space.
const not_white_space: Text = "x\u{1c}\u{180e}\u{200b}\u{2060}\u{feff}"

test "no field takes white space alone, and each keeps any other text as it was typed" {
  set_time_limit(2m)
  with_server(() => {
    (field, id) = (each(Field.all), quoted("ann", 8_000))
    for space in white_space.chars { expect_refused(field, id, "{space}") }
    for words in ["", white_space] { expect_refused(field, id, words) }

    for other in not_white_space.chars {
      words = "{white_space}{other}{white_space}"
      taken = type_into(field, quoted("ann", 8_000), words)
      expect ticket(taken.int_at("id")).text_at(field.shown_at) == words
    }
  })
}

// ## The server beside a plain model
// The model is written from SPEC.md and NOTES.md, and shares no code with the server. It checks
// what the proofs leave out: that each route asks for its own action, and what's saved and shown.

// The prices are on both sides of ten percent of the first.
table Part | cents: Int {
  wheel    | 10_000
  tire     | 1_001
  chain    | 1_000
  washer   | 0
}

table Order      | path: Str {
  quote          | "quote"
  start          | "start"
  wait_for_parts | "wait-for-parts"
  receive_parts  | "receive-parts"
  finish         | "finish"
  cancel         | "cancel"
}

type Which = oldest | newest

fn Which.index(self, count: Int) -> Int {
  if self is :oldest { 0 } else { count - 1 }
}

type Owner = ann | anne

type Mechanic = max | mia

type OfferStep =
  | make(Part, replaces_last: Bool)
  | accept(Which)
  | accept_other_total(Which)
  | reject(Which)
  | withdraw(Which)

type Step =
  | add(Part)
  | swap_last(Part)
  | remove_first
  | order(Order)
  | approve
  | approve_other_total
  | decline
  | pass_13_hours
  | offer(OfferStep)
  | correct(Owner, by: Mechanic)

// `serial` tells one line from another of the same price.
data ModelLine { serial: Int, cents: Int }

data ModelOffer { cents: Int, replaced: ModelLine?, status: Text = "open" }

data Model {
  owner: Owner = :ann,
  status: Text = "draft",
  storage_days: Int = 0,
  parts: List<ModelLine> = [],
  serials: Int = 0,
  offers: List<ModelOffer> = [],
  approvals: List<(Owner, Int)> = [],
  address_changes: List<Text> = [],
  is_waiting: Bool = false,
  hours_owed: Int = 0,
  mailed: List<(Owner, Int)> = [],
  offers_mailed: List<(Owner, (Int?, Int?))> = [],  // with each mail's `offer_amounts`
}

fn Model.approved(self) -> Int? {
  (by, cents) = try @approvals.last()
  if by == @owner { cents } else { none }
}

fn Model.has_all_mail(self, since: Checkpoint) -> Bool {
  Owner.all.all(owner => {
    totals = @mailed.filter(mail => mail.0 == owner).map(mail => mail.1)
    offered = @offers_mailed.filter(mail => mail.0 == owner).map(mail => mail.1)
    sent = offer_mails(since, owner.name).map(mail => offer_amounts(mail))
    mailed_totals(since, owner.name) == totals
      and sent.size == offered.size
      and offered.all(
        amounts => sent.count(other => other == amounts) == offered.count(other => other == amounts)
      )
  })
}

fn Model.total(self) -> Int { @lines().sum() }

fn Model.lines(self) -> List<Int> {
  parts = @parts.map(part => part.cents)
  if @storage_days > 0 { [@storage_days * 400] + parts } else { parts }
}

fn Model.add(edit self, cents: Int) {
  @serials += 1
  @parts.push(ModelLine { serial: @serials, cents })
}

fn Model.total_with(self, made: ModelOffer) -> Int {
  @total() + made.cents - (made.replaced?.cents else 0)
}

fn Model.shown_offers(self) -> List<Text> {
  @offers.map(made => if made.status == "open" { "{@total_with(made)}" } else { copy made.status })
}

fn Model.mail_offer(edit self, made: ModelOffer) {
  @offers_mailed.push((@owner, (@total_with(made), @approved())))
}

fn Model.end_offer(edit self, which: Which, status: Str) -> ModelOffer? {
  edit made = @offers.get(which.index(@offers.size)) else return none
  if made.status != "open" { return none }
  made.status = status
  copy made
}

fn Model.try_offer_step(edit self, step: OfferStep) -> Bool {
  match step {
    :make(part, replaces_last) => {
      if @status == "draft" or (replaces_last and @parts.is_empty()) { return false }
      replaced = if replaces_last { @parts.last() } else { none }
      made = ModelOffer { cents: part.cents, replaced }
      @offers.push(made)
      @mail_offer(made)
    }
    :accept(which) => {
      made = @end_offer(which, "accepted") else return false
      @parts.retain(part => part != made.replaced)
      @add(made.cents)
      @approvals.push((@owner, @total()))
      _ = @advance(["quoted", "paused"], "approved")
    }
    :accept_other_total(_) => return false
    :reject(which) => return @end_offer(which, "rejected") is not none
    :withdraw(which) => return @end_offer(which, "withdrawn") is not none
  }

  true
}

fn Model.advance(edit self, from: [Str], to: Str) -> Bool {
  if not from.has(@status) { return false }
  @status = to
  true
}

// Returns whether the step is accepted.
fn Model.try_step(edit self, step: Step) -> Bool {
  if @status is "finished" | "declined" | "canceled" { return step is :pass_13_hours }

  match step {
    :add(part) => @add(part.cents)
    :swap_last(part) => {
      _ = @parts.pop() else return false
      @add(part.cents)
    }
    :remove_first => {
      if @lines().is_empty() { return false }
      if @storage_days > 0 { @storage_days = 0 } else { _ = @parts.remove(0) }
    }
    :order(:quote) => return @advance(["draft"], "quoted")
    :order(:start) => return not @is_waiting and @advance(["approved"], "in_progress")
    :order(:wait_for_parts) => {
      @is_waiting = true
      _ = @advance(["in_progress"], "approved")
    }
    :order(:receive_parts) => @is_waiting = false
    :order(:finish) => return @advance(["in_progress"], "finished")
    :order(:cancel) => @status = "canceled"
    :approve => {
      if not @advance(["quoted", "paused"], "approved") { return false }
      @approvals.push((@owner, @total()))
    }
    :approve_other_total => return false
    :decline => return @advance(["quoted", "paused"], "declined")
    :pass_13_hours => @hours_owed += 13
    :offer(on_offer) => return @try_offer_step(on_offer)
    :correct(owner, by) => if owner != @owner {
      @address_changes.push("{@owner}@example.com to {owner}@example.com by {by}")
      @owner = owner
      _ = @advance(["approved", "in_progress"], "quoted")
      for open in @offers.filter(made => made.status == "open") { @mail_offer(open) }
    }
  }

  true
}

fn Model.take_step(edit self, step: Step) -> Bool {
  before = (copy @status, @total(), @owner)
  if not @try_step(step) { return false }

  if @status != "approved" or not @is_waiting { @hours_owed = 0 }
  if @hours_owed >= 24 {
    @hours_owed -= 24
    @storage_days += 1
  }

  if @approved() is some(approved) and 10 * @total() > 11 * approved {
    if @advance(["approved", "in_progress"], "paused") { @hours_owed = 0 }
  }

  if @status is "quoted" | "paused" and (copy @status, @total(), @owner) != before {
    @mailed.push((@owner, @total()))
  }

  for edit made in @offers {
    is_gone = made.replaced is some(replaced) and not @parts.has(replaced)
    if made.status == "open" and (is_gone or @status is "finished" | "declined" | "canceled") {
      made.status = "lapsed"
    }
  }

  true
}

// Returns whether the server accepts the step.
fn send_step(step: Step, id: Int, customer: TestClient) -> Bool {
  seen = ticket(id)
  (total, line_ids) = (seen.int_at("estimate_cents"), column(seen, "lines", "id"))
  reply = match step {
    :add(part) => add_part(id, part.cents)
    :swap_last(part) =>
      mechanic().put("/tickets/{id}/lines/{line_ids.last() else 999}", line("part", part.cents))
    :remove_first => mechanic().delete("/tickets/{id}/lines/{line_ids.first() else 999}")
    :order(order) => tell(id, order.path)
    :approve => answer(customer, id, "approve", total)
    :approve_other_total => answer(customer, id, "approve", total - 1)
    :decline => answer(customer, id, "decline", total)
    :pass_13_hours => {
      pass(13h)
      return true
    }
    :offer(on_offer) => send_offer_step(on_offer, seen, customer)
    :correct(owner, by) =>
      correct(id, "{owner.name}@example.com", if by is :mia { mia() } else { mechanic() })
  }

  expect reply.status() < 500
  if reply.status() >= 400 { expect ticket(id).body == seen.body }
  reply.status() < 300
}

fn send_offer_step(step: OfferStep, seen: Reply, customer: TestClient) -> Reply {
  id = seen.int_at("id")
  match step {
    :make(part, replaces_last) => {
      last_id = column(seen, "lines", "id").last() else 999
      offer(id, [line("part", part.cents)], if replaces_last { [last_id] } else { List<Int>() })
    }
    :accept(which) => accept(customer, id, chosen_id(seen, which), chosen_total(seen, which))
    :accept_other_total(which) =>
      accept(customer, id, chosen_id(seen, which), chosen_total(seen, which) + 1)
    :reject(which) => reject(customer, id, chosen_id(seen, which))
    :withdraw(which) => withdraw(id, chosen_id(seen, which))
  }
}

fn chosen_id(seen: Reply, which: Which) -> Int {
  column(seen, "offers", "id").get(which.index(seen.int_at("offers.size"))) else 999
}

// If the offer has no total, this is the estimate.
fn chosen_total(seen: Reply, which: Which) -> Int {
  offers(seen).get(which.index(seen.int_at("offers.size")))?.to_int()
    else seen.int_at("estimate_cents")
}

// A run begins with some of these, since random steps would seldom get far.
const opening: List<Step> = [
  :add(:wheel),
  :order(:quote),
  :approve,
  :order(:start),
  :order(:wait_for_parts),
  :pass_13_hours,
  :pass_13_hours,
]

type OpeningSize = Int where 0 <= it <= 7

type Steps = List<Step> where it.size <= 12

test "the server agrees with a plain model of a ticket" (begun: OpeningSize, steps: Steps) {
  set_time_limit(5m)
  compare_with_model(opening[..begun] + steps)
}

type Turns = List<(Step, OfferStep)> where it.size <= 4

test "the server agrees with that model once there are offers" (begun: OpeningSize, turns: Turns) {
  set_time_limit(5m)
  substitutes: List<Step> = [:offer(:make(:tire, true)), :offer(:make(:wheel, true))]
  steps = turns.flat_map(((step, on_offer)) => [Step.offer(on_offer), step])
  compare_with_model(opening[..begun] + substitutes + steps)
}

type Moves = List<(Owner, Mechanic, Step)> where it.size <= 4

test "the server agrees with that model as an address is corrected" (
  begun: OpeningSize,
  moves: Moves,
) {
  set_time_limit(5m)
  steps = moves.flat_map(((owner, by, step)) => [Step.correct(owner, by), step])
  compare_with_model(opening[..begun] + [Step.offer(:make(:tire, true))] + steps)
}

fn compare_with_model(all_steps: [Step]) {
  with_server(() => {
    (bos, id) = (quoted("bo", 500), take_in("ann"))
    clients = Owner.all.map(owner => confirmed(owner.name))
    (untouched, since) = (ticket(bos).body, checkpoint())
    var model = Model {}
    for step in all_steps {
      expect send_step(step, id, clients[Int(model.owner)]) == model.take_step(step)

      expect clients[1 - Int(model.owner)].get("/tickets/{id}").status() == 404
      seen = clients[Int(model.owner)].get("/tickets/{id}")
      expect Owner.all.all(owner => seen.contains("{owner}@example.com") == (owner == model.owner))
      expect approvers(seen) == model.approvals.map(((by, _)) => if by == model.owner {
        "{by}@example.com"
      } else {
        "null"
      })

      expect approvers(ticket(id)) == model.approvals.map(((by, _)) => "{by}@example.com")
      expect seen.text_at("status") == model.status
      expect seen.int_at("estimate_cents") == model.total()
      expect column(seen, "lines", "total_cents") == model.lines()
      expect column(seen, "approvals", "total_cents") == model.approvals.map(given => given.1)
      expect seen.json_at("approved_cents").to_int() == model.approved()
      expect offers(seen) == model.shown_offers()
      expect address_changes(ticket(id)) == model.address_changes
      expect becomes_true(20s, () => model.has_all_mail(since))
    }

    wait(2s)
    expect model.has_all_mail(since) and ticket(bos).body == untouched
  })
}

// ## Every route, and other writers

test "the database refuses an edit by hand that breaks a rule" {
  with_server(() => {
    (id, _) = in_progress()
    _ = add_part(id, 5_000)
    expect by_hand(["update ticket set bike = 'Blue tourer'"]) == "saved"
    expect ticket(id).text_at("bike") == "Blue tourer"
    expect by_hand(["update ticket set status = 'in_progress'"]) == "work_is_approved"
    expect by_hand(["update ticket set approved_cents = 15000"])
      .contains("owners_last_approval_counts")
    expect by_hand(["update ticket_line set unit_cents = 1"]).contains("estimate_adds_up")
    expect by_hand(["update approval set approved_at = now()"]).contains("approval_is_final")
    expect by_hand(["delete from approval"]).contains("approval_is_kept")
    expect by_hand(["insert into approval values ({id}, 2, 'bo@example.com', 10000, now())"])
      .contains("approved_by_owner")
  })
}

// Sends statements to the scene's database in one transaction, and says why if that's refused.
fn by_hand(statements: [sql.Statement]) -> Text {
  with db.Pool = db.new_pool(), Db = test_db.of_scene() {
    db.transaction(tx => {
      for statement in statements { _ = tx.execute(statement) }
    }) catch refusal {
      return if refusal.cause is :constraint(name) { name } else { "{refusal}" }
    }
  }

  "saved"
}

// Returns a ticket that Ann has approved at $100, and again at $150.
fn approved_twice() -> Int {
  (id, ann) = in_progress()
  _ = add_part(id, 5_000)
  expect answer(ann, id, "approve", 15_000).int_at("approvals.size") == 2
  id
}

test "an edit by hand can't pass an approval to another address, or readdress a closed ticket" {
  with_server(() => {
    (id, canceled) = (approved_twice(), take_in("bo"))
    _ = tell(canceled, "cancel")
    expect by_hand(["update ticket set email = 'eve@example.com' where id = {id}"])
      .contains("owners_last_approval_counts")
    expect by_hand([
      "update ticket set email = 'eve@example.com', status = 'quoted' where id = {id}",
    ]).contains("owners_last_approval_counts")
    expect by_hand(["update ticket set email = 'eve@example.com' where id = {canceled}"])
      .contains("new_address_is_asked")

    _ = correct(id, "eve@example.com")
    expect by_hand([
      "update ticket set status = 'approved', approved_cents = 15000 where id = {id}",
    ]).contains("owners_last_approval_counts")
    expect by_hand(["insert into approval values ({id}, 3, 'ann@example.com', 15000, now())"])
      .contains("approved_by_owner")
    expect by_hand([
      "update ticket set email = 'ann@example.com', status = 'approved', approved_cents = 15000 where id = {id}",
    ]).contains("new_address_is_asked")
  })
}

test "an edit by hand can't rewrite the record of addresses, and an older build can't skip it" {
  with_server(() => {
    id = take_in("bo")
    as_older_build: List<sql.Statement> = [
      "update ticket set email = 'eve@example.com', corrections = corrections + 1",
    ]
    expect by_hand(as_older_build).contains("correction_is_recorded")

    before = correct_to_ann(id).body
    expect by_hand(as_older_build).contains("correction_is_recorded")
    expect by_hand(["update address_change set mechanic = 'mia'"])
      .contains("address_change_is_final")
    expect by_hand(["delete from address_change"]).contains("address_change_is_kept")
    expect by_hand(["insert into address_change values ({id}, 9, 'a', 'b', 'max', 'infinity')"])
      == "changed_at_is_finite"
    expect ticket(id).body == before
  })
}

test "an edit by hand can't rewrite a ticket's approvals" {
  with_server(() => {
    id = approved_twice()
    before = ticket(id).body

    for number in [0, 4] {
      expect by_hand([
        "insert into approval values ({id}, {number}, 'ann@example.com', 15000, now())",
      ]).contains("approvals_are_numbered")
    }

    expect by_hand(["delete from approval where number = 1"]).contains("approval_is_kept")

    // Each of these would leave rows that agree with one another.
    expect by_hand([
      "delete from approval where number = 1",
      "insert into approval values ({id}, 1, 'ann@example.com', 1, now())",
    ]).contains("approval_is_kept")
    expect by_hand([
      "delete from approval where number = 2",
      "update ticket set approved_cents = 10000, status = 'paused' where id = {id}",
    ]).contains("approval_is_kept")

    expect ticket(id).body == before
    expect tell(id, "start").text_at("status") == "in_progress"
  })
}

test "an edit by hand can't break the rules of a wait for parts" {
  with_server(() => {
    (id, _) = in_progress()
    expect by_hand(["update ticket set is_waiting_for_parts = true"])
      .contains("no_work_while_waiting")
    expect by_hand(["update ticket set next_storage_at = now()"])
      .contains("storage_follows_the_wait")
    _ = tell(id, "wait-for-parts")
    expect by_hand(["update ticket set next_storage_at = null"])
      .contains("storage_follows_the_wait")
    expect by_hand(["update ticket set storage_cents_per_day = 900"])
      .contains("storage_price_is_final")

    pass(day * 2)
    expect by_hand(["update ticket_line set quantity = 1, unit_cents = 800 where id = 0"])
      .contains("storage_has_its_price")
    for kind in ["part", "storage"] {
      expect by_hand(["update ticket_line set kind = {kind}"]).contains("storage_is_one_line")
    }

    expect tell(id, "receive-parts").int_at("estimate_cents") == 10_800
  })
}

test "an edit by hand can't change or reopen an offer, or leave one open that should lapse" {
  with_server(() => {
    (id, ann) = in_progress()
    free = add_part(id, 0).int_at("lines.1.id")
    (open, ended) = (offer_part(id, 500, replaces: [free]), offer_part(id, 600))
    _ = reject(ann, id, ended)
    before = ticket(id).body
    for status in ["open", "accepted"] {
      expect by_hand(["update offer set status = {status} where id = {ended}"])
        .contains("offer_ends_once")
    }

    expect by_hand([
      "update offer set terms = jsonb_set(terms, array['replaces'], '[]') where id = {open}",
    ]).contains("offer_ends_once")
    expect by_hand(["delete from offer where id = {ended}"]).contains("offer_is_kept")
    expect by_hand(["update ticket set status = 'canceled'"]).contains("open_offers_can_be_taken")
    expect by_hand(["delete from ticket_line where id = {free}"])
      .contains("open_offers_can_be_taken")
    expect by_hand(["update ticket_line set quantity = 2 where id = {free}"])
      .contains("edit_lapses_offers")
    expect ticket(id).body == before

    expect by_hand([
      "update ticket_line set quantity = 2 where id = {free}",
      "update offer set status = 'lapsed' where id = {open}",
    ]) == "saved"
  })
}

test "a status that's misspelled by hand can't break the list of tickets" {
  with_server(() => {
    _ = quoted("ann", 10_000)
    outcome = by_hand(["update ticket set status = 'cancelled'"])
    expect mechanic().get("/tickets").status() == 200
    expect outcome.contains("status_is_known")
  })
}

// Makes an edit by hand to a new ticket, and returns whether Postgres took it. If it did, the
// server has to be able to go on with that ticket.
fn survives(edit_of: fn(Int) -> List<sql.Statement>) -> Bool {
  id = take_in("ann")
  if by_hand(edit_of(id)) != "saved" { return false }
  expect mechanic().get("/tickets").status() == 200 and ticket(id).status() == 200
  expect tell(id, "cancel").status() == 200
  true
}

fn line_by_hand(id: Int, kind: Str, quantity: Int, unit_cents: Int) -> List<sql.Statement> {
  [
    "insert into ticket_line values ({id}, 1, {kind}, 'Bell', {quantity}, {unit_cents})",
    "update ticket set estimate_cents = {quantity * unit_cents} where id = {id}",
  ]
}

fn approval_by_hand(id: Int, total_cents: Int, time: Str = "2027-01-01") -> List<sql.Statement> {
  [
    "insert into approval values ({id}, 1, 'ann@example.com', {total_cents}, {time}::text::timestamptz)",
    "update ticket set approved_cents = {total_cents} where id = {id}",
  ]
}

fn offer_by_hand(id: Int, status: Str, offered_line: Str) -> List<sql.Statement> {
  terms = new_offer([offered_line], reason: "Worn", replaces: "[]")
  [
    "update ticket set status = 'quoted' where id = {id}",
    "insert into offer values ({id}, 1, {terms}::text::jsonb, {status})",
  ]
}

test "Postgres only takes an offer's status, kinds and amounts if the server can read them" {
  with_server(() => {
    for status in ["open", "lapsed", "Open", "declined", ""] {
      expect survives(id => offer_by_hand(id, status, line("part", 1)))
        == (status is "open" | "lapsed")
    }

    for kind in ["labor", "labour", "storage"] {
      expect survives(id => offer_by_hand(id, "open", line(kind, 1))) == (kind == "labor")
    }

    for quantity in [0, 1, 100_000, 100_001] {
      for cents in [-1, 0, 100_000_000, 100_000_001] {
        expect survives(id => offer_by_hand(id, "open", line("part", cents, quantity)))
          == (1 <= quantity <= 100_000 and 0 <= cents <= 100_000_000)
      }
    }
  })
}

test "Postgres only takes values that the server can read" {
  with_server(() => {
    for status in ["quoted", "Quoted", "in progress", ""] {
      expect survives(id => ["update ticket set status = {status} where id = {id}"])
        == (status == "quoted")
    }

    for kind in ["labor", "labour", ""] {
      expect survives(id => line_by_hand(id, kind, 1, 1)) == (kind == "labor")
    }

    for quantity in [0, 1, 10_000, 10_001, 100_000, 100_001] {
      for cents in [-1, 0, 100_000_000, 100_000_001] {
        expect survives(id => line_by_hand(id, "part", quantity, cents))
          == (1 <= quantity <= 100_000
            and 0 <= cents <= 100_000_000
            and quantity * cents <= 1_000_000_000_000)
      }
    }

    for cents in [-1, 0, 100_000_000, 100_000_001, 1_000_000_000_000, 1_000_000_000_001] {
      expect survives(id => approval_by_hand(id, cents)) == (0 <= cents <= 1_000_000_000_000)
      expect survives(id => [
        "delete from ticket where id = {id}",
        "insert into ticket (id, email, bike, problem, storage_cents_per_day) values ({id}, 'ann@example.com', 'Tourer', 'Gears', {cents})",
      ]) == (0 <= cents <= 100_000_000)
    }

    for time in ["2030-01-01", "infinity", "-infinity"] {
      is_real = time == "2030-01-01"
      expect survives(id => approval_by_hand(id, 0, time)) == is_real
      expect survives(id => [
        "update ticket set taken_in_at = {time}::text::timestamptz where id = {id}",
      ]) == is_real
      expect survives(
        id => approval_by_hand(id, 0) + [
          "update ticket set status = 'approved', is_waiting_for_parts = true, next_storage_at = {time}::text::timestamptz where id = {id}",
        ]
      ) == is_real
    }
  })
}

test "a whole ticket can still be erased by hand" {
  with_server(() => {
    id = approved_twice()
    _ = offer_part(id, 100, replaces: column(ticket(id), "lines", "id"))
    _ = correct(id, "bo@example.com")
    expect by_hand(["delete from approval", "delete from ticket_line", "delete from ticket"])
      == "saved"
    expect ticket(id).status() == 404 and test_db.rows("select id from address_change").is_empty()
  })
}

test "an erased ticket's mail is dropped" {
  with_server(() => {
    set_peer("smtp", :down)
    _ = offer_wheel(quoted("ann", 10_000))
    wait(2s)
    expect by_hand(["delete from ticket_line", "delete from ticket"]) == "saved"
    set_peer("smtp", :ok)
    expect becomes_true(1m, () => test_db.rows("select status from st_jobs").is_empty())
  })
}

const first_release = database.Migrations.steps[..15]

// A ticket that was approved twice, and has waited two days for parts. It's one statement, since
// the rules are checked after each.
const first_release_rows: Sql = """
  with lines as (
    insert into ticket_line
    values (1, 0, 'storage', 'Storage days', 2, 400), (1, 7, 'part', 'Hub', 1, 15000)),
  approvals as (
    insert into approval
    values (1, 1, 'ann@example.com', 10000, now()), (1, 2, 'ann@example.com', 15000, now()))
  insert into ticket (id, email, bike, problem, status, estimate_cents, approved_cents,
    is_waiting_for_parts, storage_cents_per_day, next_storage_at)
  values (1, 'ann@example.com', 'Tourer', 'Gears', 'approved', 15800, 15000,
    true, 400, now() + '1 day')
  """

test "the first release's tickets meet the rules that were added since" {
  with_database(first_release, [first_release_rows], () => {
    expect by_hand(["delete from approval where number = 1"]).contains("approval_is_kept")
    expect tell(1, "receive-parts").int_at("estimate_cents") == 15_800
    expect tell(1, "start").text_at("status") == "in_progress"
  })
}

test "a ticket from before offers shows none, and can be given one" {
  with_database(first_release, [first_release_rows], () => {
    expect offers(ticket(1)).is_empty() and open_offers(mechanic()) == [0]
    expect offers(offer(1, [line("part", 9_000)], replaces: [7])) == ["9800"]
  })
}

test "a ticket from before corrections can be given one" {
  with_database(first_release, [first_release_rows], () => {
    expect correct(1, "bo@example.com").text_at("status") == "quoted"
    expect approved_totals(answer(confirmed("bo"), 1, "approve", 15_800))
      == [10_000, 15_000, 15_800]
  })
}

const before_address_changes = database.Migrations.steps[..37]

// Anne approved this ticket, and it was then corrected to Ann.
const blank_corrected_ticket: List<Sql> = [
  """
    with lines as (insert into ticket_line values (1, 7, 'labor', '  ', 1, 8000)),
    approvals as (insert into approval values (1, 1, 'anne@example.com', 8000, now())),
    offers as (insert into offer values (1, 3, '\{"reason": " ", "replaces": [], "lines":
      [\{"kind": "part", "description": " ", "quantity": 1, "unit_cents": 900}]}', 'open'))
    insert into ticket (id, email, bike, problem, status, estimate_cents, approved_cents)
    values (1, 'anne@example.com', ' ', ' ', 'approved', 8000, 8000)
    """,
  """
    update ticket
    set email = 'ann@example.com', status = 'quoted', approved_cents = null, corrections = 1
    """,
]

test "a ticket with blank text and an unrecorded correction goes on working" {
  with_database(before_address_changes, blank_corrected_ticket, () => {
    expect address_changes(ticket(1)).is_empty() and approvers(ticket(1)) == ["anne@example.com"]
    ann = confirmed("ann")
    expect approvers(ann.get("/tickets/1")) == ["null"]
    accepted = accept(ann, 1, 3, 8_900)
    expect accepted.text_at("status") == "approved"
      and line_totals(accepted).sorted() == [900, 8_000]

    expect address_changes(correct(1, "bo@example.com"))
      == ["ann@example.com to bo@example.com by max"]
  })
}

test "a ticket that was readdressed by hand stops the upgrade, and can still be put right" {
  with_database(first_release, [first_release_rows], autostart: false, () => {
    expect by_hand(["update ticket set email = 'bo@example.com'"]) == "saved"
    upgrade = scenarios.run_command("")
    expect upgrade.exit_code == 2 and upgrade.stderr.contains("approvals_are_in_order")

    expect by_hand(["update ticket set email = 'ann@example.com'"]) == "saved"
    start([])  // This doesn't wait for the migrations.
    expect becomes_true(30s, () => anonymous().get("/healthz").end is :status(200))
    expect tell(1, "receive-parts").status() == 200
  })
}

fn set_up_customer(name: Str) -> access_test.Customer {
  (id, customer) = (quoted(name, 1_000), confirmed(name))
  _ = answer(customer, id, "approve", 1_000)
  path = "/tickets/{id}/lines/{add_part(id, 50).int_at("lines.1.id")}"
  _ = (mechanic().put(path, line("labor", 60)), mechanic().delete(path))
  _ = accept(customer, id, offer_part(id, 60), 1_060)
  _ = (reject(customer, id, offer_part(id, 70)), withdraw(id, offer_part(id, 80)))
  for work in ["wait-for-parts", "receive-parts", "start", "finish"] { _ = tell(id, work) }
  _ = answer(customer, quoted(name, 1_000), "decline", 1_000)

  // One ticket is left paused, one quoted, one a draft and one corrected.
  paused = quoted(name, 1_000)
  _ = answer(customer, paused, "approve", 1_000)
  _ = offer_part(paused, 500, replaces: [add_part(paused, 1_000).int_at("lines.1.id")])
  _ = (quoted(name, 1_000), add_part(take_in(name), 1_000))
  _ = correct(quoted("{name}e", 1_000), "{name}@example.com")
  _ = customer.get("/tickets?after={customer.get("/tickets?limit=1").text_at("next")}")
  access_test.Customer {
    people: [customer],
    staff: [mechanic()],
    staff_only: [
      "POST /tickets",
      "/tickets/:id/email",
      "/tickets/:id/lines/*",
      "/tickets/:id/quote",
      "/tickets/:id/start",
      "/tickets/:id/wait-for-parts",
      "/tickets/:id/receive-parts",
      "/tickets/:id/finish",
      "/tickets/:id/cancel",
      "/tickets/:id/offers",
      "/tickets/:id/offers/:offer_id/withdraw",
    ],
  }
}

// The access test copies the first line that's added, so that one's ticket has to stay open.
fn set_up_with_open_ticket(name: Str) -> access_test.Customer {
  _ = add_part(take_in(name), 1_000)
  set_up_customer(name)
}

// This finds each route by itself, and fails if one customer can see or change another's data.
test "each route keeps customers apart" {
  set_time_limit(5m)
  access_test.run(with_server, set_up_with_open_ticket)
}

// Asks about Ann's ticket as strangers do, with its real total among their guesses. They also ask
// for a code for her address, in case that says whether it has a ticket.
fn pry(bo: TestClient, id: Int) {
  for decision in ["approve", "decline"] {
    for total in [10_000, 15_000] { _ = answer(bo, id, decision, total) }
  }

  _ = bo.get("/tickets/{id}")
  _ = anonymous().post("/codes", `{"email":"ann@example.com"}`)
}

const lists: List<Text> = ["/tickets?limit=1", "/tickets?status=quoted", "/tickets?status=paused"]

test "nobody else can tell that Ann has a ticket" {
  set_time_limit(5m)
  two_worlds.run(with_server, worlds => {
    (_, ann, bo) = (quoted("bo", 500), confirmed("ann"), confirmed("bo"))
    secret =
      worlds.secretly(owner: ann, outsiders: [bo, anonymous()], () => ticket(quoted("ann", 10_000)))
    pry(bo, secret.int_at("id"))
    worlds.also_get(lists)
  })
}

test "nobody else can tell that Ann's price has risen, and paused her ticket" {
  set_time_limit(5m)
  two_worlds.run(with_server, worlds => {
    (_, bo) = (quoted("bo", 500), confirmed("bo"))
    (id, ann) = in_progress()
    _ = worlds.secretly(owner: ann, outsiders: [bo, anonymous()], () => add_part(id, 5_000))
    pry(bo, id)
    worlds.also_get(lists)
  })
}

test "nobody else can tell that Ann has an offer" {
  set_time_limit(5m)
  two_worlds.run(with_server, worlds => {
    (bos, bo) = (quoted("bo", 500), confirmed("bo"))
    (id, ann) = in_progress(8_000)
    secret = worlds.secretly(owner: ann, outsiders: [bo, anonymous()], () => offer_wheel(id))
    wheel = last_offer_id(secret)
    for named in [id, bos] {
      _ = (accept(bo, named, wheel, 17_000), reject(bo, named, wheel))
    }

    worlds.also_get(lists)
  })
}

const misspelled_ticket: Sql = """
  insert into ticket (email, bike, problem, status)
  values ('ann@example.com', 'Tourer', 'Gears', 'cancelled')
  """

test "a stranger's answer isn't affected by what the ticket holds" {
  with_database(first_release, [misspelled_ticket], () => {
    bo = confirmed("bo")
    for decision in ["approve", "decline"] {
      refused = answer(bo, 1, decision, 0)
      expect refused.status() == 404 and refused.body == answer(bo, 999, decision, 0).body
    }
  })
}

test "no run of requests breaks a rule or gets a 500" (seed: request_search.Seed) {
  set_time_limit(5m)
  request_search.run(with_server, seed, set_up_customer, requests: 150)
}
