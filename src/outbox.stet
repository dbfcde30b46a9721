// Sends the shop's mail to one customer at a time.
import error
import settings
import smtp
import server/mail

pub type Outbox { relay: mail.Relay, sender: smtp.Mailbox }

pub fn from_settings() -> Outbox {
  address = settings.parsed("MAIL_FROM", text => smtp.Address.parse(text), "an email address")
    else fail settings.invalid("MAIL_FROM", "is required")

  var relay = mail.relay("SMTP")
  if settings.has("SMTP_LOGIN") { relay = relay.with_login_from_env("SMTP_LOGIN") }
  Outbox { relay, sender: smtp.Mailbox { name: "", address } }
}

// Makes one try, for a job that repeats it.
pub fn Outbox.send(self, to: smtp.Address, subject: Str, text: Str) -> error.Verdict<Text> {
  mail.try_send_smtp(@relay, "", @message(to, subject, text))
}

// Like `send`, but asks `is_wanted` at the last moment, and withdraws the mail if it isn't.
// Mailboxes may hide a second mail with the same `key`.
pub fn Outbox.send_if(
  self,
  to: smtp.Address,
  subject: Str,
  text: Str,
  key: Str,
  is_wanted: fn() -> Bool fails error.Error,
) -> error.Verdict<Text> {
  claim before mail.try_send_smtp_if(_, _, sent, _, _, _) {
    any Outbox.message(_, named, _, written) returned made {
      identical(made, sent) and named == to and written == text
    }
  }

  mail.try_send_smtp_if(@relay, key, @message(to, subject, text), is_wanted)
}

fn Outbox.message(self, to: smtp.Address, subject: Str, text: Str) -> smtp.Mail {
  claim result.to.size == 1
    and result.to[0].address == to
    and result.cc.is_empty()
    and result.bcc.is_empty()
  claim result.subject == subject and result.text == text

  smtp.Mail { sender: @sender, to: [smtp.Mailbox { name: "", address: to }], subject, text }
}
