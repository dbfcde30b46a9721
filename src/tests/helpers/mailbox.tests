// Reads the mail that the server has sent since a checkpoint.
import smtp
import server/scenarios { Checkpoint, OutgoingCall, becomes_true, checkpoint }
import server/test_db

pub fn after_mail_is_sent() -> Checkpoint {
  expect becomes_true(5m, () => test_db.rows("select status from st_jobs").is_empty())
  checkpoint()
}

pub fn codes_since(since: Checkpoint, email: Str) -> List<Text> {
  // SMTP puts quotes around some addresses.
  to = smtp.Address.parse(email.lower_ascii()) else panic("the test's address is valid")
  since.outgoing_calls("MAIL {to.smtp_text()}")
    .filter_map(mail => { copy (try mail.body.cut_text("Your code is ").1).lines()[0] })
}

pub fn notices_since(since: Checkpoint, name: Str = "ann") -> List<OutgoingCall> {
  since.outgoing_calls("MAIL {name}@example.com")
    .filter(mail => mail.header("subject").starts_with("Please approve"))
}

pub fn has_notice(since: Checkpoint, words: Str) -> Bool {
  notices_since(since).any(mail => mail.body.contains(words))
}

pub fn mailed_totals(since: Checkpoint, name: Str = "ann") -> List<Int> {
  notices_since(since, name).map(mail => {
    cents_after(mail.header("subject"), "Please approve ") else panic("the subject has an amount")
  })
}

pub fn offer_mails(since: Checkpoint, name: Str = "ann") -> List<Text> {
  since.outgoing_calls("MAIL {name}@example.com")
    .filter(mail => mail.header("subject").starts_with("An offer"))
    .map(mail => mail.body)
}

// The total if accepted, and the last approval.
pub fn offer_amounts(mail: Str) -> (Int?, Int?) {
  (cents_after(mail, "The total if accepted is "), cents_after(mail, "You last approved "))
}

fn cents_after(mail: Str, words: Str) -> Int? {
  amount = try (try mail.cut_text(words).1).words().first()
  amount.replace(",", "").replace(".", "").to_int() else panic("an amount follows those words")
}
