// Codes and sessions.
import tasks
import server/scenarios { anonymous, becomes_true, checkpoint, consistently, day, move_clock }
import /src/main { with_server }
import ./helpers/mailbox { codes_since }
import ./helpers/requests { confirmed, mailed_code, send_code }

with main

test "a code works once, for its own address, within an hour" {
  with_server(() => {
    since = checkpoint()
    (anns, bos) = (mailed_code("ann@example.com"), mailed_code("bo@example.com"))
    expect send_code("ann@example.com", bos).status() == 403
    expect send_code("ann@example.com", "").status() == 403
    statuses = tasks.map_index(2, _ => send_code("ann@example.com", anns).status())
    expect statuses.sorted() == [201, 403]
    expect since.places_reached(anns) == [:mail("ann@example.com")]

    move_clock(61m)
    expect send_code("bo@example.com", bos).status() == 403
  })
}

test "an address with no ticket is mailed five codes, and a sixth request looks the same" {
  with_server(() => {
    (since, began) = (checkpoint(), Clock.now())
    for count in [1, 2, 3, 4, 5, 5] {
      expect anonymous().post("/codes", `{"email":"eve@example.com"}`).status() == 202
      expect becomes_true(5s, () => codes_since(since, "eve@example.com").size == count)
    }

    expect Clock.now() < began + 1m
    expect consistently(20s, () => codes_since(since, "eve@example.com").size == 5)
  })
}

test "a session ends when its customer signs out, or after 30 days" {
  with_server(() => {
    (ann, bo) = (confirmed("ann"), confirmed("bo"))
    expect ann.delete("/session").status() == 204
    expect ann.get("/tickets").status() == 401

    move_clock(day * 29)
    expect bo.get("/tickets").status() == 200
    move_clock(day * 2)
    expect bo.get("/tickets").status() == 401
  })
}
