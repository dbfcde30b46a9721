// What Postgres lets someone do to the tables by hand.
import sql
import server/scenarios { becomes_true, day, set_peer, wait }
import server/test_db
import /src/main { by_hand, pass, with_server }
import ./helpers/replies { column }
import ./helpers/requests {
  add_part, answer, correct, correct_to_ann, in_progress, line, mechanic, new_offer, offer_part,
  offer_wheel, quoted, reject, take_in, tell, ticket,
}

with main

// Returns a ticket that Ann has approved at $100, and again at $150.
fn approved_twice() -> Int {
  (id, ann) = in_progress()
  _ = add_part(id, 5_000)
  expect answer(ann, id, "approve", 15_000).int_at("approvals.size") == 2
  id
}

// ## Edits that would break a rule

test "the database refuses an edit by hand that breaks a rule" {
  with_server(() => {
    (id, _) = in_progress()
    _ = add_part(id, 5_000)
    expect by_hand(["update ticket set bike = 'Blue tourer'"]) == "saved"
    expect ticket(id).text_at("bike") == "Blue tourer"
    expect by_hand(["update ticket set status = 'in_progress'"]) == "work_is_approved"
    expect by_hand(["update ticket set approved_cents = 15000"])
      .contains("owners_last_approval_counts")
    expect by_hand(["update ticket_line set unit_cents = 1"]).contains("estimate_adds_up")
    expect by_hand(["update approval set approved_at = now()"]).contains("approval_is_final")
    expect by_hand(["delete from approval"]).contains("approval_is_kept")
    expect by_hand(["insert into approval values ({id}, 2, 'bo@example.com', 10000, now())"])
      .contains("approved_by_owner")
  })
}

test "an edit by hand can't pass an approval to another address, or readdress a closed ticket" {
  with_server(() => {
    (id, canceled) = (approved_twice(), take_in("bo"))
    _ = tell(canceled, "cancel")
    expect by_hand(["update ticket set email = 'eve@example.com' where id = {id}"])
      .contains("owners_last_approval_counts")
    expect by_hand([
      "update ticket set email = 'eve@example.com', status = 'quoted' where id = {id}",
    ]).contains("owners_last_approval_counts")
    expect by_hand(["update ticket set email = 'eve@example.com' where id = {canceled}"])
      .contains("new_address_is_asked")

    _ = correct(id, "eve@example.com")
    expect by_hand([
      "update ticket set status = 'approved', approved_cents = 15000 where id = {id}",
    ]).contains("owners_last_approval_counts")
    expect by_hand(["insert into approval values ({id}, 3, 'ann@example.com', 15000, now())"])
      .contains("approved_by_owner")
    expect by_hand([
      "update ticket set email = 'ann@example.com', status = 'approved', approved_cents = 15000 where id = {id}",
    ]).contains("new_address_is_asked")
  })
}

test "an edit by hand can't rewrite the record of addresses, and an older build can't skip it" {
  with_server(() => {
    id = take_in("bo")
    as_older_build: List<sql.Statement> = [
      "update ticket set email = 'eve@example.com', corrections = corrections + 1",
    ]
    expect by_hand(as_older_build).contains("correction_is_recorded")

    before = correct_to_ann(id).body
    expect by_hand(as_older_build).contains("correction_is_recorded")
    expect by_hand(["update address_change set mechanic = 'mia'"])
      .contains("address_change_is_final")
    expect by_hand(["delete from address_change"]).contains("address_change_is_kept")
    expect by_hand(["insert into address_change values ({id}, 9, 'a', 'b', 'max', 'infinity')"])
      == "changed_at_is_finite"
    expect ticket(id).body == before
  })
}

test "an edit by hand can't rewrite a ticket's approvals" {
  with_server(() => {
    id = approved_twice()
    before = ticket(id).body

    for number in [0, 4] {
      expect by_hand([
        "insert into approval values ({id}, {number}, 'ann@example.com', 15000, now())",
      ]).contains("approvals_are_numbered")
    }

    expect by_hand(["delete from approval where number = 1"]).contains("approval_is_kept")

    // Each of these would leave rows that agree with one another.
    expect by_hand([
      "delete from approval where number = 1",
      "insert into approval values ({id}, 1, 'ann@example.com', 1, now())",
    ]).contains("approval_is_kept")
    expect by_hand([
      "delete from approval where number = 2",
      "update ticket set approved_cents = 10000, status = 'paused' where id = {id}",
    ]).contains("approval_is_kept")

    expect ticket(id).body == before
    expect tell(id, "start").text_at("status") == "in_progress"
  })
}

test "an edit by hand can't break the rules of a wait for parts" {
  with_server(() => {
    (id, _) = in_progress()
    expect by_hand(["update ticket set is_waiting_for_parts = true"])
      .contains("no_work_while_waiting")
    expect by_hand(["update ticket set next_storage_at = now()"])
      .contains("storage_follows_the_wait")
    _ = tell(id, "wait-for-parts")
    expect by_hand(["update ticket set next_storage_at = null"])
      .contains("storage_follows_the_wait")
    expect by_hand(["update ticket set storage_cents_per_day = 900"])
      .contains("storage_price_is_final")

    pass(day * 2)
    expect by_hand(["update ticket_line set quantity = 1, unit_cents = 800 where id = 0"])
      .contains("storage_has_its_price")
    for kind in ["part", "storage"] {
      expect by_hand(["update ticket_line set kind = {kind}"]).contains("storage_is_one_line")
    }

    expect tell(id, "receive-parts").int_at("estimate_cents") == 10_800
  })
}

test "an edit by hand can't change or reopen an offer, or leave one open that should lapse" {
  with_server(() => {
    (id, ann) = in_progress()
    free = add_part(id, 0).int_at("lines.1.id")
    (open, ended) = (offer_part(id, 500, replaces: [free]), offer_part(id, 600))
    _ = reject(ann, id, ended)
    before = ticket(id).body
    for status in ["open", "accepted"] {
      expect by_hand(["update offer set status = {status} where id = {ended}"])
        .contains("offer_ends_once")
    }

    expect by_hand([
      "update offer set terms = jsonb_set(terms, array['replaces'], '[]') where id = {open}",
    ]).contains("offer_ends_once")
    expect by_hand(["delete from offer where id = {ended}"]).contains("offer_is_kept")
    expect by_hand(["update ticket set status = 'canceled'"]).contains("open_offers_can_be_taken")
    expect by_hand(["delete from ticket_line where id = {free}"])
      .contains("open_offers_can_be_taken")
    expect by_hand(["update ticket_line set quantity = 2 where id = {free}"])
      .contains("edit_lapses_offers")
    expect ticket(id).body == before

    expect by_hand([
      "update ticket_line set quantity = 2 where id = {free}",
      "update offer set status = 'lapsed' where id = {open}",
    ]) == "saved"
  })
}

// ## Values that the server couldn't read

test "a status that's misspelled by hand can't break the list of tickets" {
  with_server(() => {
    _ = quoted("ann", 10_000)
    outcome = by_hand(["update ticket set status = 'cancelled'"])
    expect mechanic().get("/tickets").status() == 200
    expect outcome.contains("status_is_known")
  })
}

// Makes an edit by hand to a new ticket, and returns whether Postgres took it. If it did, the
// server has to be able to go on with that ticket.
fn survives(edit_of: fn(Int) -> List<sql.Statement>) -> Bool {
  id = take_in("ann")
  if by_hand(edit_of(id)) != "saved" { return false }
  expect mechanic().get("/tickets").status() == 200 and ticket(id).status() == 200
  expect tell(id, "cancel").status() == 200
  true
}

fn line_by_hand(id: Int, kind: Str, quantity: Int, unit_cents: Int) -> List<sql.Statement> {
  [
    "insert into ticket_line values ({id}, 1, {kind}, 'Bell', {quantity}, {unit_cents})",
    "update ticket set estimate_cents = {quantity * unit_cents} where id = {id}",
  ]
}

fn approval_by_hand(id: Int, total_cents: Int, time: Str = "2027-01-01") -> List<sql.Statement> {
  [
    "insert into approval values ({id}, 1, 'ann@example.com', {total_cents}, {time}::text::timestamptz)",
    "update ticket set approved_cents = {total_cents} where id = {id}",
  ]
}

fn offer_by_hand(id: Int, status: Str, offered_line: Str) -> List<sql.Statement> {
  terms = new_offer([offered_line], reason: "Worn", replaces: "[]")
  [
    "update ticket set status = 'quoted' where id = {id}",
    "insert into offer values ({id}, 1, {terms}::text::jsonb, {status})",
  ]
}

test "Postgres only takes an offer's status, kinds and amounts if the server can read them" {
  with_server(() => {
    for status in ["open", "lapsed", "Open", "declined", ""] {
      expect survives(id => offer_by_hand(id, status, line("part", 1)))
        == (status is "open" | "lapsed")
    }

    for kind in ["labor", "labour", "storage"] {
      expect survives(id => offer_by_hand(id, "open", line(kind, 1))) == (kind == "labor")
    }

    for quantity in [0, 1, 100_000, 100_001] {
      for cents in [-1, 0, 100_000_000, 100_000_001] {
        expect survives(id => offer_by_hand(id, "open", line("part", cents, quantity)))
          == (1 <= quantity <= 100_000 and 0 <= cents <= 100_000_000)
      }
    }
  })
}

test "Postgres only takes values that the server can read" {
  with_server(() => {
    for status in ["quoted", "Quoted", "in progress", ""] {
      expect survives(id => ["update ticket set status = {status} where id = {id}"])
        == (status == "quoted")
    }

    for kind in ["labor", "labour", ""] {
      expect survives(id => line_by_hand(id, kind, 1, 1)) == (kind == "labor")
    }

    for quantity in [0, 1, 10_000, 10_001, 100_000, 100_001] {
      for cents in [-1, 0, 100_000_000, 100_000_001] {
        expect survives(id => line_by_hand(id, "part", quantity, cents))
          == (1 <= quantity <= 100_000
            and 0 <= cents <= 100_000_000
            and quantity * cents <= 1_000_000_000_000)
      }
    }

    for cents in [-1, 0, 100_000_000, 100_000_001, 1_000_000_000_000, 1_000_000_000_001] {
      expect survives(id => approval_by_hand(id, cents)) == (0 <= cents <= 1_000_000_000_000)
      expect survives(id => [
        "delete from ticket where id = {id}",
        "insert into ticket (id, email, bike, problem, storage_cents_per_day) values ({id}, 'ann@example.com', 'Tourer', 'Gears', {cents})",
      ]) == (0 <= cents <= 100_000_000)
    }

    for time in ["2030-01-01", "infinity", "-infinity"] {
      is_real = time == "2030-01-01"
      expect survives(id => approval_by_hand(id, 0, time)) == is_real
      expect survives(id => [
        "update ticket set taken_in_at = {time}::text::timestamptz where id = {id}",
      ]) == is_real
      expect survives(
        id => approval_by_hand(id, 0) + [
          "update ticket set status = 'approved', is_waiting_for_parts = true, next_storage_at = {time}::text::timestamptz where id = {id}",
        ]
      ) == is_real
    }
  })
}

// ## Erasing a ticket

test "a whole ticket can still be erased by hand" {
  with_server(() => {
    id = approved_twice()
    _ = offer_part(id, 100, replaces: column(ticket(id), "lines", "id"))
    _ = correct(id, "bo@example.com")
    expect by_hand(["delete from approval", "delete from ticket_line", "delete from ticket"])
      == "saved"
    expect ticket(id).status() == 404 and test_db.rows("select id from address_change").is_empty()
  })
}

test "an erased ticket's mail is dropped" {
  with_server(() => {
    set_peer("smtp", :down)
    _ = offer_wheel(quoted("ann", 10_000))
    wait(2s)
    expect by_hand(["delete from ticket_line", "delete from ticket"]) == "saved"
    set_peer("smtp", :ok)
    expect becomes_true(1m, () => test_db.rows("select status from st_jobs").is_empty())
  })
}
