// What one customer can learn of another.
import sql
import server/scenarios { TestClient, anonymous }
import server/two_worlds
import /src/database
import /src/main { with_database, with_server }
import ./helpers/replies { approved_at, approved_totals, approvers, last_offer_id }
import ./helpers/requests {
  accept, add_part, answer, confirmed, correct, correct_to_ann, in_progress, offer_part,
  offer_wheel, quoted, reject, ticket,
}

with main

test "a customer sees another address's approval, but not that address" {
  with_server(() => {
    (id, ann, anne) = (quoted("anne", 8_000), confirmed("ann"), confirmed("anne"))
    given_at = approved_at(answer(anne, id, "approve", 8_000), 0)
    _ = correct_to_ann(id)
    seen = ann.get("/tickets/{id}")
    expect approvers(seen) == ["null"] and approved_totals(seen) == [8_000]
    expect approved_at(seen, 0) == given_at

    retrying = ann.with_header("idempotency-key", "approval")
    approved = answer(retrying, id, "approve", 8_000)
    expect approvers(approved) == ["null", "ann@example.com"]
    expect approvers(ticket(id)) == ["anne@example.com", "ann@example.com"]

    _ = correct(id, "anne@example.com")
    expect approvers(anne.get("/tickets/{id}")) == ["anne@example.com", "null"]

    _ = correct_to_ann(id)
    for reply in [
      seen,
      approved,
      answer(retrying, id, "approve", 8_000),
      reject(ann, id, offer_part(id, 500)),
      accept(ann, id, offer_part(id, 600), 8_600),
      answer(ann, add_part(id, 5_000).int_at("id"), "decline", 13_600),
      ann.get("/tickets"),
    ] {
      expect reply.status() == 200
      expect not reply.contains("anne@example.com") and not reply.contains("address_changes")
    }
  })
}

// Asks about Ann's ticket as strangers do, with its real total among their guesses. They also ask
// for a code for her address, in case that says whether it has a ticket.
fn pry(bo: TestClient, id: Int) {
  for decision in ["approve", "decline"] {
    for total in [10_000, 15_000] { _ = answer(bo, id, decision, total) }
  }

  _ = bo.get("/tickets/{id}")
  _ = anonymous().post("/codes", `{"email":"ann@example.com"}`)
}

const lists: List<Text> = ["/tickets?limit=1", "/tickets?status=quoted", "/tickets?status=paused"]

test "nobody else can tell that Ann has a ticket" {
  set_time_limit(5m)
  two_worlds.run(with_server, worlds => {
    (_, ann, bo) = (quoted("bo", 500), confirmed("ann"), confirmed("bo"))
    secret =
      worlds.secretly(owner: ann, outsiders: [bo, anonymous()], () => ticket(quoted("ann", 10_000)))
    pry(bo, secret.int_at("id"))
    worlds.also_get(lists)
  })
}

test "nobody else can tell that Ann's price has risen, and paused her ticket" {
  set_time_limit(5m)
  two_worlds.run(with_server, worlds => {
    (_, bo) = (quoted("bo", 500), confirmed("bo"))
    (id, ann) = in_progress()
    _ = worlds.secretly(owner: ann, outsiders: [bo, anonymous()], () => add_part(id, 5_000))
    pry(bo, id)
    worlds.also_get(lists)
  })
}

test "nobody else can tell that Ann has an offer" {
  set_time_limit(5m)
  two_worlds.run(with_server, worlds => {
    (bos, bo) = (quoted("bo", 500), confirmed("bo"))
    (id, ann) = in_progress(8_000)
    secret = worlds.secretly(owner: ann, outsiders: [bo, anonymous()], () => offer_wheel(id))
    wheel = last_offer_id(secret)
    for named in [id, bos] {
      _ = (accept(bo, named, wheel, 17_000), reject(bo, named, wheel))
    }

    worlds.also_get(lists)
  })
}

const misspelled_ticket: Sql = """
  insert into ticket (email, bike, problem, status)
  values ('ann@example.com', 'Tourer', 'Gears', 'cancelled')
  """

test "a stranger's answer isn't affected by what the ticket holds" {
  with_database(database.first_release, [misspelled_ticket], () => {
    bo = confirmed("bo")
    for decision in ["approve", "decline"] {
      refused = answer(bo, 1, decision, 0)
      expect refused.status() == 404 and refused.body == answer(bo, 999, decision, 0).body
    }
  })
}
