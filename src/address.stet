// A customer is known by their email address.
import error
import smtp

// Returns the one spelling that's stored and compared, or fails with 400. It's in lower case, as
// server/email_codes has it, so the address that's confirmed is the one that the code went to.
pub fn normalize(typed: Str) -> Text {
  address = error.check_field("email", smtp.Address.parse(typed), "must be an email address")
  address.as_str().lower_ascii()
}

expect normalize("Ann@Example.com") == "ann@example.com"
expect normalize("ann") fails error.Error { status: 400, .. }
expect normalize("ann@example.com\r\nBcc: bo@example.com") fails error.Error { status: 400, .. }
