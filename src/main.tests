// These tests run the real server beside an empty database, on a simulated network and clock.
import json
import keys { FakeKeys }
import server/db { Schema }
import server/scenarios { Reply, TestClient, anonymous, as_user }
import server/test_db

with scenarios

// The test database accepts any client, so its password is empty.
with Keys, KeyChecks = FakeKeys.with_keys([("DATABASE_URL", "".bytes)])

const mechanic_token: Str = "the-mechanics-token-for-tests"

fn with_server(scene: fn()) {
  test_db.run(
    main,
    database.Migrations.steps,
    settings: ["MECHANIC_TOKENS=max:{mechanic_token}"],
    scene,
  )
}

fn with_token(name: Str, token: Str) -> TestClient {
  as_user(name).with_header("authorization", "Bearer {token}")
}

fn mechanic() -> TestClient { with_token("max", mechanic_token) }

fn new_ticket(email: Str, bike: Str = "Red tourer") -> Text {
  json.object().put("email", email).put("bike", bike).put("problem", "It skips gears.").finish()
}

// ## Taking in a bike

test "only a mechanic takes in a bike, and only for a real address" {
  with_server(() => {
    body = new_ticket("Ann@Example.com")
    expect anonymous().post("/tickets", body).status() == 401
    expect with_token("eve", "a-guess").post("/tickets", body).status() == 401
    expect mechanic().post("/tickets", new_ticket("ann")).status() == 400
    expect mechanic().post("/tickets", new_ticket("ann@example.com", bike: "")).status() == 400
    expect mechanic().post("/tickets", body).status() == 201
    expect test_db.rows("select email from ticket") == [[some("ann@example.com")]]
  })
}
