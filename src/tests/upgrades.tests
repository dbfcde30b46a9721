// This build, on databases that earlier releases left.
import sql
import server/scenarios { anonymous, becomes_true, set_peer, start }
import server/test_db
import /src/database { first_release, with_corrections }
import /src/main { by_hand, with_database, with_server }
import ./helpers/replies { address_changes, approved_totals, approvers, line_totals, offers }
import ./helpers/requests {
  accept, answer, confirmed, correct, line, mechanic, offer, offer_part, open_offers, quoted, tell,
  ticket,
}

with main

// A ticket that was approved twice, and has waited two days for parts. It's one statement, since
// the rules are checked after each.
const first_release_rows: Sql = """
  with lines as (
    insert into ticket_line
    values (1, 0, 'storage', 'Storage days', 2, 400), (1, 7, 'part', 'Hub', 1, 15000)),
  approvals as (
    insert into approval
    values (1, 1, 'ann@example.com', 10000, now()), (1, 2, 'ann@example.com', 15000, now()))
  insert into ticket (id, email, bike, problem, status, estimate_cents, approved_cents,
    is_waiting_for_parts, storage_cents_per_day, next_storage_at)
  values (1, 'ann@example.com', 'Tourer', 'Gears', 'approved', 15800, 15000,
    true, 400, now() + '1 day')
  """

test "the first release's tickets meet the rules that were added since" {
  with_database(first_release, [first_release_rows], () => {
    expect by_hand(["delete from approval where number = 1"]).contains("approval_is_kept")
    expect tell(1, "receive-parts").int_at("estimate_cents") == 15_800
    expect tell(1, "start").text_at("status") == "in_progress"
  })
}

test "a ticket from before offers shows none, and can be given one" {
  with_database(first_release, [first_release_rows], () => {
    expect offers(ticket(1)).is_empty() and open_offers(mechanic()) == [0]
    expect offers(offer(1, [line("part", 9_000)], replaces: [7])) == ["9800"]
  })
}

test "a ticket from before corrections can be given one" {
  with_database(first_release, [first_release_rows], () => {
    expect correct(1, "bo@example.com").text_at("status") == "quoted"
    expect approved_totals(answer(confirmed("bo"), 1, "approve", 15_800))
      == [10_000, 15_000, 15_800]
  })
}

test "a ticket that was readdressed by hand stops the upgrade, and can still be put right" {
  with_database(first_release, [first_release_rows], autostart: false, () => {
    expect by_hand(["update ticket set email = 'bo@example.com'"]) == "saved"
    upgrade = scenarios.run_command("")
    expect upgrade.exit_code == 2 and upgrade.stderr.contains("approvals_are_in_order")

    expect by_hand(["update ticket set email = 'ann@example.com'"]) == "saved"
    start([])  // This doesn't wait for the migrations.
    expect becomes_true(30s, () => anonymous().get("/healthz").end is :status(200))
    expect tell(1, "receive-parts").status() == 200
  })
}

// Anne approved this ticket, and it was then corrected to Ann.
const blank_corrected_ticket: List<Sql> = [
  """
    with lines as (insert into ticket_line values (1, 7, 'labor', '  ', 1, 8000)),
    approvals as (insert into approval values (1, 1, 'anne@example.com', 8000, now())),
    offers as (insert into offer values (1, 3, '\{"reason": " ", "replaces": [], "lines":
      [\{"kind": "part", "description": " ", "quantity": 1, "unit_cents": 900}]}', 'open'))
    insert into ticket (id, email, bike, problem, status, estimate_cents, approved_cents)
    values (1, 'anne@example.com', ' ', ' ', 'approved', 8000, 8000)
    """,
  """
    update ticket
    set email = 'ann@example.com', status = 'quoted', approved_cents = null, corrections = 1
    """,
]

test "a ticket with blank text and an unrecorded correction goes on working" {
  with_database(with_corrections, blank_corrected_ticket, () => {
    expect address_changes(ticket(1)).is_empty() and approvers(ticket(1)) == ["anne@example.com"]
    ann = confirmed("ann")
    expect approvers(ann.get("/tickets/1")) == ["null"]
    accepted = accept(ann, 1, 3, 8_900)
    expect accepted.text_at("status") == "approved"
      and line_totals(accepted).sorted() == [900, 8_000]

    expect address_changes(correct(1, "bo@example.com"))
      == ["ann@example.com to bo@example.com by max"]
  })
}

// Mail may be waiting during an upgrade, so the next build has to find these jobs and read them.
test "waiting mail is saved as earlier releases saved it" {
  with_server(() => {
    set_peer("smtp", :down)
    id = quoted("ann", 8_000)
    bell = offer_part(id, 500)
    jobs = test_db.rows("select queue || ' ' || owner || ' ' || value from st_jobs order by queue")
    expect jobs.map(row => copy row[0]) == [
      "notices {id} \{\"ticket_id\":{id},\"total_cents\":8000,\"corrections\":0}",
      "offer_notices {id} \{\"ticket_id\":{id},\"offer_id\":{bell},\"corrections\":0}",
    ]
  })
}
