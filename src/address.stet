// A customer is known by their email address.
import error
import smtp
import server/account

// Returns the one spelling that's stored and compared, or fails with 400. It's in lower case, as
// server/email_codes has it, so the address that's confirmed is the one that the code went to.
pub fn normalize(typed: Str) -> Text {
  email = typed.lower_ascii()

  // server/email_codes asks for both, and a ticket whose address gets no code could never be
  // approved.
  parsed = if account.is_email(email) { smtp.Address.parse(email) } else { none }
  _ = error.check_field("email", parsed, "must be an email address")
  email
}

expect normalize("Ann@Example.com") == "ann@example.com"
expect normalize("ann") fails error.Error { status: 400, .. }
expect normalize("ann@gmail") fails error.Error { status: 400, .. }
expect normalize("ann@example.com\r\nBcc: bo@example.com") fails error.Error { status: 400, .. }

// This is only an address with its capitals, so it couldn't be mailed once it was stored.
expect normalize("ann@[IPv6:::1]") fails error.Error { status: 400, .. }
