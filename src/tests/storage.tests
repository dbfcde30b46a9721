// Waiting for parts, and the storage days that it adds.
import tasks
import server/scenarios { becomes_true, checkpoint, day, kill, move_clock, start, wait }
import /src/main { pass, with_server }
import ./helpers/mailbox { has_notice }
import ./helpers/requests {
  add_part, answer, confirmed, in_progress, line, mechanic, quoted, take_in, tell, ticket,
}

with main

test "storage days pause a ticket, stop while it's paused, and go on once it's approved" {
  with_server(() => {
    (id, ann) = in_progress()
    waiting = tell(id, "wait-for-parts")
    expect waiting.text_at("status") == "approved"
      and waiting.json_at("is_waiting_for_parts") == "true"
    expect tell(id, "start").text_at("code") == "waiting_for_parts"
    pass(23h)
    expect ticket(id).int_at("estimate_cents") == 10_000
    pass(1h)
    expect ticket(id).int_at("estimate_cents") == 10_400

    // The server misses a week, and then stops counting at the day that goes over the limit.
    kill()
    since = checkpoint()
    move_clock(day * 7)
    start([])
    expect becomes_true(1m, () => has_notice(since, "the estimate is now 112.00."))
    expect has_notice(since, "- Storage days: 3 x 4.00 = 12.00")
    pass(day * 3)
    expect ticket(id).text_at("status") == "paused"
    expect answer(ann, id, "approve", 11_200).text_at("status") == "approved"

    pass(day)
    expect tell(id, "receive-parts").int_at("estimate_cents") == 11_600
    pass(day * 2)
    started = tell(id, "start")
    expect started.text_at("status") == "in_progress" and started.int_at("estimate_cents") == 11_600
  })
}

test "parts that arrive just after an outage don't wipe out its storage days" {
  with_server(() => {
    (id, _) = in_progress()
    _ = tell(id, "wait-for-parts")
    since = checkpoint()
    kill()
    move_clock(day * 7)
    start([])

    received = tell(id, "receive-parts")
    expect received.int_at("estimate_cents") == 11_200 and received.text_at("status") == "paused"
    expect received.json_at("is_waiting_for_parts") == "false"
    expect becomes_true(20s, () => has_notice(since, "the estimate is now 112.00."))
  })
}

test "days that are waived just after an outage stay waived" {
  with_server(() => {
    (id, _) = in_progress()
    _ = tell(id, "wait-for-parts")
    pass(day)
    kill()
    move_clock(day)
    start([])

    expect mechanic().delete("/tickets/{id}/lines/0").status() == 200
    wait(10s)
    expect ticket(id).int_at("estimate_cents") == 10_000
  })
}

test "a ticket keeps its storage price, and a mechanic can waive the days but not edit them" {
  with_server(() => {
    (id, _) = in_progress()
    _ = tell(id, "wait-for-parts")
    kill()
    start(["STORAGE_CENTS_PER_DAY=900"])
    expect ticket(take_in("bo")).int_at("storage_cents_per_day") == 900

    pass(day)
    expect ticket(id).text_at("lines.0.kind") == "storage"
      and ticket(id).int_at("lines.0.total_cents") == 400
    path = "/tickets/{id}/lines/{ticket(id).int_at("lines.0.id")}"
    expect mechanic().put(path, line("part", 1)).text_at("code") == "storage_is_automatic"
    expect mechanic().delete(path).int_at("estimate_cents") == 10_000
  })
}

test "a ticket that's too dear for another storage day doesn't hold up the others" {
  with_server(() => {
    (dear, ann) = (take_in("ann"), confirmed("ann"))
    _ = mechanic().post("/tickets/{dear}/lines", line("part", 100_000_000, quantity: 10_000))
    _ = tell(dear, "quote")
    expect answer(ann, dear, "approve", 1_000_000_000_000).status() == 200
    usual = quoted("ann", 10_000)
    _ = answer(ann, usual, "approve", 10_000)
    _ = (tell(dear, "wait-for-parts"), tell(usual, "wait-for-parts"))

    for days in 1..=2 {
      pass(day)
      expect ticket(usual).int_at("estimate_cents") == 10_000 + days * 400
    }

    expect tell(dear, "receive-parts").int_at("estimate_cents") == 1_000_000_000_000
  })
}

test "whatever fails, a storage day is added once, and its pause is mailed" {
  set_time_limit(5m)
  with_server(() => {
    (id, _) = in_progress()
    _ = (add_part(id, 700), tell(id, "wait-for-parts"))
    since = checkpoint()
    move_clock(day - 2s)
    simulate(() => wait(3s))

    expect becomes_true(30m, () => has_notice(since, "the estimate is now 111.00."))
    seen = ticket(id)
    expect seen.text_at("status") == "paused" and seen.int_at("estimate_cents") == 11_100
  })
}

test "a storage day and a part that come together both count" {
  with_server(() => {
    (id, _) = in_progress()
    _ = tell(id, "wait-for-parts")
    move_clock(day - 1s)

    // The job looks twice a second, so some of these meet it. Neither they nor it alone would
    // pause.
    statuses = simulate(only: [], () => tasks.map_index(7, i => {
      wait(1s + 100ms * i)
      add_part(id, 100).status()
    }))

    wait(10s)
    expect statuses.all(status => status == 201)
    expect ticket(id).int_at("estimate_cents") == 11_100
      and ticket(id).text_at("status") == "paused"
  })
}

test "a mechanic's change and the storage job don't deadlock" {
  with_server(() => {
    (id, _) = in_progress()
    _ = tell(id, "wait-for-parts")
    kill()
    move_clock(day * 2)
    since = checkpoint()
    start([])

    wait(each(0ms, 1ms, 2ms, 3ms, 5ms))
    expect add_part(id, 100).int_at("estimate_cents") == 10_900
    wait(2s)
    expect not since.was_logged("deadlock")
  })
}
