// These find each route by themselves. Have the set-up use any route that you add.
import server/access_test
import server/request_search
import server/scenarios
import /src/main { with_server }
import ./helpers/requests {
  accept, add_part, answer, confirmed, correct, line, mechanic, offer_part, quoted, reject, take_in,
  tell, withdraw,
}

with main

fn set_up_customer(name: Str) -> access_test.Customer {
  (id, customer) = (quoted(name, 1_000), confirmed(name))
  _ = answer(customer, id, "approve", 1_000)
  path = "/tickets/{id}/lines/{add_part(id, 50).int_at("lines.1.id")}"
  _ = (mechanic().put(path, line("labor", 60)), mechanic().delete(path))
  _ = accept(customer, id, offer_part(id, 60), 1_060)
  _ = (reject(customer, id, offer_part(id, 70)), withdraw(id, offer_part(id, 80)))
  for work in ["wait-for-parts", "receive-parts", "start", "finish"] { _ = tell(id, work) }
  _ = answer(customer, quoted(name, 1_000), "decline", 1_000)

  // One ticket is left paused, one quoted, one a draft and one corrected.
  paused = quoted(name, 1_000)
  _ = answer(customer, paused, "approve", 1_000)
  _ = offer_part(paused, 500, replaces: [add_part(paused, 1_000).int_at("lines.1.id")])
  _ = (quoted(name, 1_000), add_part(take_in(name), 1_000))
  _ = correct(quoted("{name}e", 1_000), "{name}@example.com")
  _ = customer.get("/tickets?after={customer.get("/tickets?limit=1").text_at("next")}")
  access_test.Customer {
    people: [customer],
    staff: [mechanic()],
    staff_only: [
      "POST /tickets",
      "/tickets/:id/email",
      "/tickets/:id/lines/*",
      "/tickets/:id/quote",
      "/tickets/:id/start",
      "/tickets/:id/wait-for-parts",
      "/tickets/:id/receive-parts",
      "/tickets/:id/finish",
      "/tickets/:id/cancel",
      "/tickets/:id/offers",
      "/tickets/:id/offers/:offer_id/withdraw",
    ],
  }
}

// The access test copies the first line that's added, so that one's ticket has to stay open.
fn set_up_with_open_ticket(name: Str) -> access_test.Customer {
  _ = add_part(take_in(name), 1_000)
  set_up_customer(name)
}

// This finds each route by itself, and fails if one customer can see or change another's data.
test "each route keeps customers apart" {
  set_time_limit(5m)
  access_test.run(with_server, set_up_with_open_ticket)
}

test "no run of requests breaks a rule or gets a 500" (seed: request_search.Seed) {
  set_time_limit(5m)
  request_search.run(with_server, seed, set_up_customer, requests: 150)
}
