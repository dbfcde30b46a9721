// A customer confirms their address with a mailed code, and gets a session in return.
import json { Json }
import server/auth
import server/db
import server/email_codes
import server/http { Anyone, NoLimit, Request, Response }
import server/jobs
import server/members_sql
import server/rate
import server/session
import server/verbs { Verbs }
import ./access { Customer }
import ./address
import ./outbox { Outbox }

const codes = members_sql.Accounts {}

pub fn add_routes(edit router: http.Router<Text>) {
  router.write("POST /codes", request_code)
  router.write("POST /session", confirm)
  router.write("DELETE /session", sign_out)
}

pub fn mail_codes(outbox: Outbox) {
  email_codes.send_codes(codes, (to, code) => {
    verdict = outbox.send(
      to,
      "Your code for your bike repair",
      """
        Your code is {code}

        It works once, within an hour. Whoever has it can approve your repairs, so keep it to yourself.
        If you didn't ask for it, ignore this mail.
        """,
    )

    jobs.require_sent(verdict)
  })
}

data CodeRequest is Json { email: Text }

// The library limits these by client and by address. The reply doesn't say who has a ticket.
fn request_code(_: Anyone<NoLimit>, request: Request, wanted: CodeRequest) -> Response {
  email_codes.request(request, address.normalize(wanted.email), codes)
  http.empty(202)
}

type Confirmations {}
Confirmations is http.Limit { rate = rate.Rate { name: "confirmations", n: 600, per: 1h } }

data Confirmation is Json { email: Text, code: Text }

fn confirm(_: Anyone<Confirmations>, request: Request, sent: Confirmation) -> Response {
  // Nobody gets a session except for an address whose code they've just used up.
  claim before auth.any_sign_in_as(email) { email_codes.use_up(email: email) returned _ }

  email = address.normalize(sent.email)
  db.transaction(tx => email_codes.use_up(edit tx, email, sent.code, codes))
  proof = auth.any_sign_in_as(email) else panic("an address is a valid name")
  session.begin(request, proof.with_stamp(access.stamp), access.sessions, http.empty(201))
}

fn sign_out(_: Customer, request: Request) -> Response {
  session.end_current(request, access.sessions, http.empty(204))
}
