// Reads the parts of a reply that the tests compare.
import json
import server/scenarios { Reply }

pub fn conflict(refused: Reply) -> Text {
  expect refused.status() == 409
  refused.text_at("code")
}

pub fn column(shown: Reply, list: Str, field: Str) -> List<Int> {
  List.filled_by(shown.int_at("{list}.size"), i => shown.int_at("{list}.{i}.{field}"))
}

pub fn line_totals(shown: Reply) -> List<Int> { column(shown, "lines", "total_cents") }

pub fn approved_totals(shown: Reply) -> List<Int> { column(shown, "approvals", "total_cents") }

// The address on each approval, or "null".
pub fn approvers(shown: Reply) -> List<Text> {
  List.filled_by(shown.int_at("approvals.size"), i => {
    shown.json_at("approvals.{i}.email").replace("\"", "")
  })
}

pub fn approved_at(shown: Reply, index: Int) -> Moment {
  json.decode<Moment>(shown.json_at("approvals.{index}.approved_at"))
}

// Each offer's status, or its total if it's open.
pub fn offers(shown: Reply) -> List<Text> {
  List.filled_by(shown.int_at("offers.size"), i => {
    status = shown.text_at("offers.{i}.status")
    total = shown.json_at("offers.{i}.total_if_accepted_cents")
    expect (status == "open") == (total != "null")
    if status == "open" { total } else { status }
  })
}

pub fn last_offer_id(made: Reply) -> Int {
  made.int_at("offers.{made.int_at("offers.size") - 1}.id")
}

pub fn address_changes(shown: Reply) -> List<Text> {
  List.filled_by(shown.int_at("address_changes.size"), i => {
    at = "address_changes.{i}"
    (from, to) = (shown.text_at("{at}.from_email"), shown.text_at("{at}.to_email"))
    "{from} to {to} by {shown.text_at("{at}.mechanic")}"
  })
}
