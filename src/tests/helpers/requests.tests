// What the tests' mechanics and customers send to the server.
import json
import server/scenarios { Reply, TestClient, anonymous, as_user, becomes_true, checkpoint }
import /src/main { mechanic_token, mias_token }
import ./mailbox { codes_since }
import ./replies { column, last_offer_id }

// ## Callers

pub fn with_token(name: Str, token: Str) -> TestClient {
  as_user(name).with_header("authorization", "Bearer {token}")
}

pub fn mechanic() -> TestClient { with_token("max", mechanic_token) }

pub fn mia() -> TestClient { with_token("mia", mias_token) }

pub fn mailed_code(email: Str) -> Text {
  since = checkpoint()
  expect anonymous().post("/codes", json.object().put("email", email).finish()).status() == 202
  expect becomes_true(20s, () => not codes_since(since, email).is_empty())
  codes_since(since, email)[0]
}

pub fn send_code(email: Str, code: Str) -> Reply {
  anonymous().post("/session", json.object().put("email", email).put("code", code).finish())
}

pub fn confirmed(name: Str) -> TestClient {
  email = "{name}@example.com"
  with_token(name, send_code(email, mailed_code(email)).text_at("token"))
}

// ## Bodies

pub fn new_ticket(email: Str, bike: Str = "Red tourer", problem: Str = "It skips gears.") -> Text {
  json.object().put("email", email).put("bike", bike).put("problem", problem).finish()
}

pub fn line(
  kind: Str,
  unit_cents: Int,
  quantity: Int = 1,
  description: Str = "A new chain",
) -> Text {
  json.object()
    .put("kind", kind)
    .put("description", description)
    .put("quantity", quantity)
    .put("unit_cents", unit_cents)
    .finish()
}

// `replaces` is that field's JSON, and none leaves the field out.
pub fn new_offer(lines: [Text], reason: Str = "Cracked rim", replaces: Str? = none) -> Text {
  replacing = if replaces is some(ids) { ", \"replaces\": {ids}" } else { "" }
  "\{\"reason\": {json.quote(reason)}, \"lines\": [{lines.join(", ")}]{replacing}}"
}

// ## Requests

pub fn take_in(name: Str) -> Int {
  mechanic().post("/tickets", new_ticket("{name}@example.com", "{name}'s tourer")).int_at("id")
}

pub fn ticket(id: Int) -> Reply { mechanic().get("/tickets/{id}") }

pub fn listed_ids(client: TestClient) -> List<Int> { column(client.get("/tickets"), "items", "id") }

pub fn add_part(id: Int, cents: Int) -> Reply {
  mechanic().post("/tickets/{id}/lines", line("part", cents))
}

pub fn tell(id: Int, work: Str) -> Reply { mechanic().post("/tickets/{id}/{work}", "") }

pub fn answer(client: TestClient, id: Int, decision: Str, total_cents: Int) -> Reply {
  client.post("/tickets/{id}/{decision}", json.object().put("total_cents", total_cents).finish())
}

pub fn correct(id: Int, email: Str, client: TestClient = mechanic()) -> Reply {
  client.put("/tickets/{id}/email", json.object().put("email", email).finish())
}

pub fn correct_to_ann(id: Int) -> Reply { correct(id, "ann@example.com") }

// ## Requests about offers

pub fn offer(id: Int, lines: [Text], replaces: [Int] = [], reason: Str = "Cracked rim") -> Reply {
  body = if replaces.is_empty() {
    new_offer(lines, reason)
  } else {
    new_offer(lines, reason, "{replaces}")
  }

  mechanic().post("/tickets/{id}/offers", body)
}

pub fn offer_part(id: Int, cents: Int, replaces: [Int] = []) -> Int {
  last_offer_id(offer(id, [line("part", cents)], replaces))
}

pub fn offer_wheel(id: Int) -> Reply {
  offer(id, [
    line("part", 7_000, description: "Wheel"),
    line("labor", 2_000, description: "Fitting"),
  ])
}

pub fn end_offer(client: TestClient, id: Int, offer_id: Int, ending: Str) -> Reply {
  client.post("/tickets/{id}/offers/{offer_id}/{ending}", "")
}

pub fn accept(client: TestClient, id: Int, offer_id: Int, total_cents: Int) -> Reply {
  answer(client, id, "offers/{offer_id}/accept", total_cents)
}

pub fn reject(client: TestClient, id: Int, offer_id: Int) -> Reply {
  end_offer(client, id, offer_id, "reject")
}

pub fn withdraw(id: Int, offer_id: Int) -> Reply { end_offer(mechanic(), id, offer_id, "withdraw") }

pub fn open_offers(client: TestClient) -> List<Int> {
  column(client.get("/tickets"), "items", "open_offers")
}

// ## Tickets to begin from

pub fn quoted(name: Str, cents: Int) -> Int {
  id = take_in(name)
  expect add_part(id, cents).status() == 201 and tell(id, "quote").text_at("status") == "quoted"
  id
}

// Returns a ticket that Ann has approved, and Ann.
pub fn in_progress(cents: Int = 10_000) -> (Int, TestClient) {
  (id, ann) = (quoted("ann", cents), confirmed("ann"))
  expect answer(ann, id, "approve", cents).text_at("status") == "approved"
  expect tell(id, "start").text_at("status") == "in_progress"
  (id, ann)
}
