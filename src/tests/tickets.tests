// Taking in a bike, its lines, and the list of tickets.
import json
import tasks
import server/scenarios { TestClient, anonymous }
import server/test_db
import /src/main { with_server }
import ./helpers/replies { column }
import ./helpers/requests {
  add_part, confirmed, line, mailed_code, mechanic, new_ticket, quoted, send_code, take_in,
  with_token,
}

with main

// ## Taking in a bike

test "only a mechanic takes in a bike, and only for a real address" {
  with_server(() => {
    body = new_ticket("Ann@Example.com")
    expect anonymous().post("/tickets", body).status() == 401
    expect with_token("eve", "a-guess").post("/tickets", body).status() == 401
    expect mechanic().post("/tickets", new_ticket("ann")).status() == 400
    expect mechanic().post("/tickets", new_ticket("ann@example.com", bike: "")).status() == 400
    expect mechanic().post("/tickets", body).status() == 201
    expect test_db.rows("select email from ticket") == [[some("ann@example.com")]]
  })
}

test "a bike is only taken in for an address that can be confirmed" {
  with_server(() => {
    for email in ["ann@gmail", "ann@[192.0.2.1]", "ann@my_shop.com"] {
      expect mechanic().post("/tickets", new_ticket(email)).status() == 400
    }

    longest = "{"a".repeat(64)}@{"b".repeat(60)}.{"c".repeat(60)}.{"d".repeat(63)}.com"
    for email in ["o'neil+bike@example.com", "a..b@example.com", "a@xn--bcher-kva.de", longest] {
      id = mechanic().post("/tickets", new_ticket(email)).int_at("id")
      owner = with_token("owner", send_code(email, mailed_code(email)).text_at("token"))
      expect owner.get("/tickets/{id}").status() == 200
    }
  })
}

test "taking in a bike and asking for a code agree on each character of an address" {
  with_server(() => {
    for byte in u8(' ')..=u8('~') {
      for email in ["a{Char(byte)}b@example.com", "a@b{Char(byte)}c.com"] {
        is_taken = mechanic().post("/tickets", new_ticket(email)).status() == 201
        asked = anonymous().post("/codes", json.object().put("email", email).finish())
        expect asked.status() == if is_taken { 202 } else { 400 }
      }
    }
  })
}

// ## Lines

test "a mechanic adds, replaces and removes lines, and the customer follows the estimate" {
  with_server(() => {
    (id, other, ann) = (take_in("ann"), take_in("bo"), confirmed("ann"))
    added = mechanic().post("/tickets/{id}/lines", line("labor", 1_500, quantity: 3))
    expect added.status() == 201 and added.int_at("lines.0.total_cents") == 4_500
    part_id = add_part(id, 2_000).int_at("lines.1.id")
    path = "/tickets/{id}/lines/{part_id}"
    expect mechanic().put(path, line("part", 2_601)).int_at("estimate_cents") == 7_101
    expect ann.get("/tickets/{id}").int_at("estimate_cents") == 7_101

    expect ann.post("/tickets/{id}/lines", line("part", 1)).status() == 403
    expect ann.delete(path).status() == 403
    expect ann.get("/tickets/{other}").status() == 404
    expect mechanic().delete("/tickets/{other}/lines/{part_id}").status() == 404
    expect mechanic().delete(path).int_at("estimate_cents") == 4_500
    expect mechanic().delete(path).status() == 404
    expect add_part(999, 100).status() == 404
  })
}

test "a line is in whole cents, and in range" {
  with_server(() => {
    id = take_in("ann")
    fraction = `{"kind":"part","description":"Bell","unit_cents":9.5}`
    for body in [fraction, line("part", -1), line("part", 1, quantity: 0), line("storage", 1)] {
      expect mechanic().post("/tickets/{id}/lines", body).status() == 400
    }
  })
}

test "lines that are added at the same time all count" {
  with_server(() => {
    id = take_in("ann")
    statuses = simulate(only: [], () => tasks.map_index(3, i => add_part(id, 100 + i).status()))
    expect statuses == [201, 201, 201]
    expect mechanic().get("/tickets/{id}").int_at("estimate_cents") == 303
  })
}

// ## The list

test "a customer sees the tickets for their address, however it was typed, and no others" {
  with_server(() => {
    id = mechanic().post("/tickets", new_ticket("ANN@example.com")).int_at("id")
    _ = take_in("bo")
    code = mailed_code("Ann@Example.com")
    ann = with_token("ann", send_code("ann@EXAMPLE.com", code).text_at("token"))
    listed = ann.get("/tickets")
    expect listed.int_at("items.size") == 1 and listed.int_at("items.0.id") == id
    expect mechanic().get("/tickets").int_at("items.size") == 2
    expect anonymous().get("/tickets").status() == 401
    expect ann.post("/tickets", new_ticket("ann@example.com")).status() == 403
  })
}

// The ids on each page of a list, following `next` until there's none.
fn pages(client: TestClient, path: Str) -> List<List<Int>> {
  var page = client.get(path)
  var found: List<List<Int>> = [column(page, "items", "id")]
  while page.contains(`"next"`) {
    page = client.get("{path}&after={page.text_at("next")}")
    found.push(column(page, "items", "id"))
  }

  found
}

test "tickets are listed a page at a time, newest first" {
  with_server(() => {
    (a, b, c) = (quoted("bo", 100), take_in("bo"), quoted("bo", 100))
    (d, e, bo) = (take_in("bo"), quoted("bo", 100), confirmed("bo"))
    expect pages(bo, "/tickets?limit=2") == [[e, d], [c, b], [a]]
    expect pages(bo, "/tickets?limit=2&status=quoted") == [[e, c], [a]]

    expect bo.get("/tickets?limit=100").status() == 200
    for query in ["limit=0", "limit=101", "status=lost", "after=x"] {
      expect bo.get("/tickets?{query}").status() == 400
    }
  })
}
