// The words that a mechanic types.
import server/scenarios { Reply }
import /src/main { with_server }
import ./helpers/requests { line, listed_ids, mechanic, new_ticket, offer, quoted, take_in, ticket }

with main

// Each place where a mechanic types words, and where the reply shows them.
table Field     | shown_at: Str {
  bike          | "bike"
  problem       | "problem"
  added_line    | "lines.1.description"
  replaced_line | "lines.0.description"
  reason        | "offers.0.reason"
  offered_line  | "offers.0.lines.1.description"
}

// Sends a request that's in order, apart from these words.
fn type_into(field: Field, id: Int, words: Str) -> Reply {
  (bell, described) = (line("part", 500), line("part", 500, description: words))
  match field {
    :bike => mechanic().post("/tickets", new_ticket("ann@example.com", bike: words))
    :problem => mechanic().post("/tickets", new_ticket("ann@example.com", problem: words))
    :added_line => mechanic().post("/tickets/{id}/lines", described)
    :replaced_line =>
      mechanic().put("/tickets/{id}/lines/{ticket(id).int_at("lines.0.id")}", described)
    :reason => offer(id, [bell], reason: words)
    :offered_line => offer(id, [bell, described])
  }
}

fn expect_refused(field: Field, id: Int, words: Str) {
  before = ticket(id).body
  expect type_into(field, id, words).status() == 400
  expect ticket(id).body == before and listed_ids(mechanic()) == [id]
}

test "blank text is refused, and spaces around words are kept" {
  with_server(() => {
    id = quoted("ann", 8_000)
    expect_refused(:added_line, id, "\t")
    expect_refused(:replaced_line, id, "\u{a0}")
    expect_refused(:bike, id, "   ")
    expect_refused(:problem, id, " \n")
    expect_refused(:reason, id, " ")
    expect_refused(:offered_line, id, "  ")

    added = type_into(:added_line, id, " Chain ")
    expect added.status() == 201 and ticket(id).text_at("lines.1.description") == " Chain "
  })
}

test "the longest text is counted in characters" {
  with_server(() => {
    id = take_in("ann")
    for (field, most) in [(Field.bike, 200), (:added_line, 200), (:problem, 4_000)] {
      expect type_into(field, id, "é".repeat(most)).status() == 201
      expect type_into(field, id, "é".repeat(most + 1)).status() == 400
    }
  })
}

// Unicode's White_Space property, written out so that it doesn't come from the server's library.
const white_space: Text =
  "\t\n\u{b}\u{c}\r \u{85}\u{a0}\u{1680}\u{2028}\u{2029}\u{202f}\u{205f}\u{3000}"
    + "\u{2000}\u{2001}\u{2002}\u{2003}\u{2004}\u{2005}\u{2006}\u{2007}\u{2008}\u{2009}\u{200a}"

// All but the first are hard to see too, but they aren't white space.
const not_white_space: Text = "x\u{1c}\u{180e}\u{200b}\u{2060}\u{feff}"

test "no field takes white space alone, and each keeps any other text as it was typed" {
  set_time_limit(2m)
  with_server(() => {
    (field, id) = (each(Field.all), quoted("ann", 8_000))
    for space in white_space.chars { expect_refused(field, id, "{space}") }
    for words in ["", white_space] { expect_refused(field, id, words) }

    for other in not_white_space.chars {
      words = "{white_space}{other}{white_space}"
      taken = type_into(field, quoted("ann", 8_000), words)
      expect ticket(taken.int_at("id")).text_at(field.shown_at) == words
    }
  })
}
