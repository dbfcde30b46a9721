// The mail about a total or an offer. What a correction does to it is in corrections.tests.
import server/scenarios {
  Checkpoint, becomes_true, checkpoint, consistently, day, kill, move_clock, set_peer, start, wait,
}
import server/test_db
import /src/main { pass, with_server }
import ./helpers/mailbox {
  after_mail_is_sent, has_notice, notices_since, offer_amounts, offer_mails,
}
import ./helpers/replies { approved_totals, conflict, offers }
import ./helpers/requests {
  accept, add_part, answer, confirmed, correct_to_ann, in_progress, line, mechanic, new_offer,
  new_ticket, offer, offer_part, offer_wheel, quoted, reject, tell, ticket, withdraw,
}

with main

// ## The whole text of each mail

// Quotes Ann's service and two tires, and returns her ticket.
fn quoted_tourer(storage_cents_per_day: Int) -> Int {
  kill()
  start(["STORAGE_CENTS_PER_DAY={storage_cents_per_day}"])
  id = mechanic().post("/tickets", new_ticket("ann@example.com")).int_at("id")
  _ = mechanic().post("/tickets/{id}/lines", line("labor", 8_000, description: "Service"))
  tires = line("part", 1_500, quantity: 2, description: "Tire")
  _ = (mechanic().post("/tickets/{id}/lines", tires), tell(id, "quote"))
  id
}

fn expect_one_mail(since: Checkpoint, subject: Str, text: Str) {
  _ = after_mail_is_sent()
  mails = since.outgoing_calls("MAIL")
  expect mails.size == 1 and mails[0].header("subject") == subject
  expect mails[0].body.lines().join("\n") == text
}

test "a quote's mail lists the lines, and gives the price of storage unless it's free" {
  with_server(() => {
    (price, storage) = each(
      (200, " Once you approve, each day of waiting for parts adds 2.00 for storage."),
      (0, ""),
    )
    (since, id) = (checkpoint(), quoted_tourer(price))
    expect_one_mail(
      since,
      "Please approve 110.00 for bike repair {id}",
      """
        Our estimate for your bike is 110.00.{storage}

        Ticket {id}: Red tourer
        - Service: 1 x 80.00 = 80.00
        - Tire: 2 x 15.00 = 30.00

        We won't do any work until you approve that total. To approve or decline it, confirm this address at
        https://shop.example.com/repairs
        """,
    )
  })
}

test "a pause's mail gives the last approval, and lists the storage days first" {
  with_server(() => {
    (id, ann) = (quoted_tourer(200), confirmed("ann"))
    since = after_mail_is_sent()
    _ = (answer(ann, id, "approve", 11_000), tell(id, "wait-for-parts"))
    pass(day * 6)
    expect_one_mail(
      since,
      "Please approve 122.00 for bike repair {id}",
      """
        Work on your bike is paused. You last approved 110.00, and the estimate is now 122.00. Once you approve, each day of waiting for parts adds 2.00 for storage.

        Ticket {id}: Red tourer
        - Storage days: 6 x 2.00 = 12.00
        - Service: 1 x 80.00 = 80.00
        - Tire: 2 x 15.00 = 30.00

        We won't do any work until you approve that total. To approve or decline it, confirm this address at
        https://shop.example.com/repairs
        """,
    )
  })
}

test "an offer's mail gives what it replaces, the total if accepted and the last approval" {
  with_server(() => {
    (id, ann) = (quoted_tourer(200), confirmed("ann"))
    approved = answer(ann, id, "approve", 11_000)
    waiting = tell(id, "wait-for-parts")
    pass(day * 6)
    since = after_mail_is_sent()
    plain = line("part", 1_200, quantity: 2, description: "Plain tire")
    made = offer(id, [plain], replaces: [waiting.int_at("lines.1.id")], reason: "In stock now")
    expect_one_mail(
      since,
      "An offer for bike repair {id}",
      """
        Ticket {id}: Red tourer
        We have an offer for you: In stock now

        We would add:
        - Plain tire: 2 x 12.00 = 24.00
        In place of:
        - Tire: 2 x 15.00 = 30.00

        It costs 6.00 less. Accepting it approves the whole new total for the repair. Saying no doesn't cancel the repair.

        The total if accepted is 116.00 for now, and may still move. You last approved 110.00.

        To see that total, and accept or reject the offer, confirm this address at
        https://shop.example.com/repairs
        """,
    )

    // That count is only for the mail jobs.
    for reply in [approved, waiting, made] { expect not reply.contains("corrections") }
    for client in [ann, mechanic()] {
      for path in ["/tickets", "/tickets/{id}"] {
        expect not client.get(path).contains("corrections")
      }
    }
  })
}

// ## Mail about a total

test "the customer is mailed the quote, a pause and a new total, and not a small rise" {
  with_server(() => {
    since = checkpoint()
    (id, _) = in_progress()
    expect becomes_true(20s, () => has_notice(since, "Our estimate for your bike is 100.00."))
    _ = add_part(id, 1_000)
    expect consistently(5s, () => notices_since(since).size == 1)

    _ = add_part(id, 1)
    expect becomes_true(
      20s,
      () => has_notice(since, "You last approved 100.00, and the estimate is now 110.01."),
    )
    expect has_notice(since, "- A new chain: 1 x 10.00 = 10.00")
    expect has_notice(since, "https://shop.example.com/repairs")

    _ = add_part(id, 99)
    expect becomes_true(20s, () => has_notice(since, "the estimate is now 111.00."))
    expect since.outgoing_calls("MAIL").size == 4  // Those three, and her code.
  })
}

test "odd characters in a description don't stop the mail" {
  with_server(() => {
    (id, _) = in_progress()
    since = checkpoint()
    with_nul = `{"kind":"part","description":"a\u0000","unit_cents":5000}`
    expect mechanic().post("/tickets/{id}/lines", with_nul).status() == 400
    odd = `{"kind":"part","description":"Zoë's\r\n.\r\n\u0001\r bell","unit_cents":5000}`
    expect mechanic().post("/tickets/{id}/lines", odd).status() == 201
    expect becomes_true(20s, () => has_notice(since, "bell: 1 x 50.00"))
  })
}

test "after an outage and a crash, only the total that awaits an answer is mailed" {
  with_server(() => {
    (id, _) = in_progress()
    set_peer("smtp", :down)
    _ = add_part(id, 5_000)
    _ = add_part(id, 1_000)
    _ = tell(quoted("ann", 700), "cancel")
    wait(5s)
    kill()

    set_peer("smtp", :ok)
    since = checkpoint()
    start([])
    expect becomes_true(2m, () => has_notice(since, "the estimate is now 160.00."))
    expect consistently(1m, () => notices_since(since).size == 1)
  })
}

test "a pause is still mailed if the mailbox was full at first" {
  with_server(() => {
    (id, _) = in_progress()
    wait(2s)
    set_peer("smtp", :status(552))
    _ = add_part(id, 5_000)
    wait(5s)

    set_peer("smtp", :ok)
    since = checkpoint()
    pass(day)
    expect has_notice(since, "the estimate is now 150.00.")
  })
}

test "whatever the relay says at first, a total that awaits an answer is mailed once it can be" {
  with_server(() => {
    replies: List<scenarios.PeerResponse> =
      [421, 450, 451, 452, 500, 535, 550, 551, 552, 553, 554].map(code => :status(code))
    set_peer("smtp", each(replies + [:drop, :stall, :down]))
    _ = quoted("ann", 10_000)
    wait(2s)

    set_peer("smtp", :ok)
    since = checkpoint()
    move_clock(day)

    // A relay that stalls once it has the mail is given ten minutes to confirm it.
    expect becomes_true(12m, () => has_notice(since, "Our estimate for your bike is 100.00."))
  })
}

test "a mail that's always rejected is tried every 6 hours, for 30 days" {
  with_server(() => {
    set_peer("smtp", :status(550))
    (since, id) = (checkpoint(), quoted("ann", 10_000))
    tries = "the mail for ticket {id} will be tried again"
    for (time, expected) in [(0h, 1), (5h, 1), (1h, 2), (day * 29, 3), (day, 3)] {
      pass(time)
      expect since.log_lines().count(logged => logged.contains(tries)) == expected
    }

    expect test_db.rows("select status from st_jobs") == [[some("given_up")]]
  })
}

test "whatever fails, a retried price rise counts once, pauses the ticket and is mailed" {
  set_time_limit(5m)
  with_server(() => {
    (id, _) = in_progress()
    retrying = mechanic().with_header("idempotency-key", "rise")
    since = checkpoint()
    simulate(() => {
      _ = retrying.post("/tickets/{id}/lines", line("part", 5_000))
      wait(1s)
    })

    // It's all there or none of it is.
    seen = ticket(id)
    state = (seen.text_at("status"), seen.int_at("estimate_cents"), seen.int_at("lines.size"))
    expect state == ("in_progress", 10_000, 1) or state == ("paused", 15_000, 2)

    retried = retrying.post("/tickets/{id}/lines", line("part", 5_000))
    expect retried.text_at("status") == "paused" and retried.int_at("estimate_cents") == 15_000
    expect becomes_true(30m, () => has_notice(since, "the estimate is now 150.00."))
  })
}

// ## Mail about an offer

test "the customer is mailed each offer, with what it adds, replaces and costs" {
  with_server(() => {
    (id, _) = in_progress(8_000)
    _ = add_part(id, 300)
    wait(2s)
    since = checkpoint()
    service = offer_wheel(id).int_at("lines.0.id")
    expect becomes_true(20s, () => offer_mails(since).size == 1)
    _ = offer(id, [line("labor", 7_450, description: "Tune-up")], replaces: [service])
    expect becomes_true(20s, () => offer_mails(since).size == 2)
    expect consistently(5s, () => since.outgoing_calls("MAIL").size == 2)

    mails = offer_mails(since).map(mail => mail.lines().join("\n"))
    for words in [
      "Cracked rim",
      "We would add:\n- Wheel: 1 x 70.00 = 70.00\n- Fitting: 1 x 20.00 = 20.00\n\nIt costs 90.00 more.",
      "Accepting it approves the whole new total",
      "Saying no doesn't cancel the repair.",
      "https://shop.example.com/repairs",
    ] {
      expect mails[0].contains(words)
    }

    expect mails[1].contains(
      "- Tune-up: 1 x 74.50 = 74.50\nIn place of:\n- A new chain: 1 x 80.00 = 80.00\n\nIt costs 5.50 less."
    )
  })
}

// Waits for the one offer that's mailed to this customer.
fn offer_mail(since: Checkpoint, name: Str = "ann") -> Text {
  _ = after_mail_is_sent()
  mails = offer_mails(since, name)
  expect mails.size == 1
  copy mails[0]
}

test "a free offer's mail shows the rise that accepting it would approve" {
  with_server(() => {
    (id, ann) = in_progress(8_000)
    expect add_part(id, 30_000).text_at("status") == "paused"
    (since, bell) = (checkpoint(), offer_part(id, 0))
    mail = offer_mail(since)
    expect mail.contains("It costs the same.")
    expect mail.contains(
      "The total if accepted is 380.00 for now, and may still move. You last approved 80.00."
    )

    expect conflict(accept(ann, id, bell, 8_000)) == "total_changed"
    expect accept(ann, id, bell, 38_000).text_at("status") == "approved"
  })
}

test "an offer's mail names no approval before the first, and isn't sent again if its total moves" {
  with_server(() => {
    (since, id) = (checkpoint(), quoted("ann", 8_000))
    _ = offer_part(id, 2_500, replaces: [add_part(id, 3_000).int_at("lines.1.id")])
    mail = offer_mail(since)
    expect mail.contains("5.00 less") and offer_amounts(mail) == (10_500, none)

    _ = add_part(id, 100)
    expect offer_mail(since) == mail
  })
}

test "an offer's mail only names an approval by the address that it goes to" {
  with_server(() => {
    (since, id) = (checkpoint(), quoted("anne", 8_000))
    _ = (answer(confirmed("anne"), id, "approve", 8_000), offer_wheel(id))
    annes = offer_mail(since, "anne")
    expect annes.contains("90.00 more") and offer_amounts(annes) == (17_000, 8_000)

    _ = correct_to_ann(id)
    expect offer_amounts(offer_mail(since)) == (17_000, none)
  })
}

type Hours = Int where 0 <= it <= 240

// The storage job and the mail's job start together, so the mail may be written before the days
// that are due have been added. Accepting adds them first. Three would pause the cheaper ticket.
test "after any outage, the total in an offer's mail is the one to accept" (
  down: Hours,
  is_dear: Bool,
) {
  set_time_limit(5m)
  with_server(() => {
    approved = if is_dear { 100_000 } else { 10_000 }
    (id, ann) = in_progress(approved)
    _ = (tell(id, "wait-for-parts"), after_mail_is_sent())
    set_peer("smtp", :down)
    bell = offer_part(id, 500)
    wait(2s)
    kill()

    move_clock(1h * down)
    set_peer("smtp", :ok)
    since = checkpoint()
    start([])
    (total, last_approved) = offer_amounts(offer_mail(since))
    expect last_approved == approved
    expect total is some(cents)
      and approved_totals(accept(ann, id, bell, cents)) == [approved, cents]
  })
}

test "after an outage, only the offers that are still open are mailed" {
  with_server(() => {
    (id, ann) = in_progress()
    other = quoted("ann", 500)
    set_peer("smtp", :down)
    service = ticket(id).int_at("lines.0.id")
    ids = [offer_part(id, 1, replaces: [service]), offer_part(id, 2), offer_part(id, 3)]
    edited = mechanic().put("/tickets/{id}/lines/{service}", line("part", 10_500))
    expect offers(edited) == ["lapsed", "10502", "10503"]
    _ = withdraw(id, ids[1])
    expect offers(tell(id, "finish")) == ["lapsed", "withdrawn", "lapsed"]
    for ended in ids {
      expect conflict(accept(ann, id, ended, 10_503)) == "offer_closed"
    }

    _ = (reject(ann, other, offer_part(other, 4)), accept(ann, other, offer_part(other, 5), 505))
    _ = offer_part(other, 6)
    wait(5s)
    kill()

    set_peer("smtp", :ok)
    since = checkpoint()
    start([])
    expect becomes_true(5m, () => test_db.rows("select status from st_jobs").is_empty())
    expect offer_mails(since).size == 1 and offer_mails(since)[0].contains("0.06 more")
  })
}

test "an offer's mail is tried again after a rejection, every 6 hours for 30 days" {
  with_server(() => {
    (id, _) = in_progress()
    wait(2s)
    set_peer("smtp", :status(550))
    since = checkpoint()
    _ = offer_wheel(id)
    tries = "the mail for ticket {id} will be tried again"
    for (time, expected) in [(0h, 1), (5h, 1), (1h, 2), (day * 29, 3)] {
      pass(time)
      expect since.log_lines().count(logged => logged.contains(tries)) == expected
    }

    set_peer("smtp", :ok)
    recovered = checkpoint()
    pass(6h)
    expect offer_mails(recovered).size == 1
  })
}

test "whatever fails, a retried offer is made once and mailed" {
  set_time_limit(5m)
  with_server(() => {
    id = quoted("ann", 10_000)
    wait(2s)
    retrying = mechanic().with_header("idempotency-key", "bell")
    body = new_offer([line("part", 500)], reason: "No bell")
    since = checkpoint()
    simulate(() => { _ = retrying.post("/tickets/{id}/offers", body) })

    expect offers(retrying.post("/tickets/{id}/offers", body)) == ["10500"]
    expect becomes_true(30m, () => not offer_mails(since).is_empty())
  })
}
