// A bike shop's repair tickets, as an HTTP API on Postgres. Any number of copies can share the
// database. NOTES.md lists the rules that must always hold.

import cores
import settings
import system
import server/auth
import server/config
import server/db { Db }
import server/http
import server/owned
import server/session
import server/session_sql
import server/tables
import ./access { Role }
import ./answers
import ./changes
import ./confirming
import ./database
import ./notices
import ./outbox { Outbox }
import ./repair { Repair }
import ./storage
import ./tickets
import ./views
import ./workshop

// ## Rules for every route and job

// Apart from the library's own tables, only these write to the database. So once a ticket has been
// taken in, the claims on `Repair.apply` cover every change to it.
claim never uses Db.write except [workshop.take_in, changes.apply]

// There's one way to get a customer's session, and its claim says that it takes a mailed code.
claim never uses auth.any_sign_in_as except [confirming.confirm]
claim never uses session.begin except [confirming.confirm]

// An answer is only given in the name of the customer who signed in for this request.
claim before changes.apply(_, _, action) inside http.run_route, storage.add_day {
  if action is :answer(email, _) {
    any http.SignedIn<Text>.owner(caller) returned owner {
      caller.role == Int(Role.customer) and owner.id == email
    }
  }
}

// It's for the total in the request's body.
claim before changes.apply(_, _, action) inside http.run_route, storage.add_day {
  if action is :answer(_, :approve(cents) | :decline(cents) | :accept_offer(_, cents)) {
    any http.has_read<answers.ShownTotal>(_, _, sent) returned _ { sent.total_cents == cents }
  }
}

// An answer to an offer is for the one in the request's path.
claim before changes.apply(_, _, action) inside http.run_route, storage.add_day {
  if action is :answer(_, :accept_offer(id, _) | :reject_offer(id)) {
    any http.has_read<Int>(_, name, sent) returned _ { name == "offer_id" and sent == id }
  }
}

// Only a mechanic's request does work on a ticket.
claim before changes.apply(_, _, action) inside http.run_route, storage.add_day {
  if action is :work(_) { http.Call<access.Mechanic>.verified returned _ }
}

// A correction is made in the name of the mechanic who signed in for this request.
claim before changes.apply(_, _, action) inside http.run_route, storage.add_day {
  if action is :work(:correct_email(_, name)) {
    any http.Call<access.Mechanic>.verified returned mechanic { mechanic.id == name }
  }
}

// A request only changes the ticket in its path, and the storage job the one that's due.
claim before changes.apply(_, id, _) inside http.run_route, storage.add_day {
  any storage.ticket_id(_) returned due { due == id }
    or any http.has_read<Int>(_, name, sent) returned _ { name == "id" and sent == id }
}

// A change begins by locking its ticket's row, as the storage job does, so the two can't deadlock.
// That only finds a row that the caller may reach, so a stranger's request gets no further.
claim before changes.apply(_, id, _) inside http.run_route, storage.add_day {
  any storage.ticket_id(_) returned due { due == id }
    or any changes.lock(_, _, locked) returned _ { locked == id }
}

// Each change is made at a time that was read from the clock for it.
claim before Repair.apply(_, _, now) inside changes.apply {
  any Clock.now returned time { time == now }
}

// A statement only reaches the rows that it's given. A request gets those of its caller's own
// address, unless it's a mechanic's. Only the jobs look at anyone's.
claim before tables.OfMember.readable(member, _) inside http.run_route {
  any http.SignedIn<Text>.owner(_) returned caller { caller.id == member.id }
}

claim before tables.OfMember.writable(member, _) inside http.run_route {
  any http.SignedIn<Text>.owner(_) returned caller { caller.id == member.id }
}

claim before tables.OfMember.as_parents(member, _) inside http.run_route {
  any http.SignedIn<Text>.owner(_) returned caller { caller.id == member.id }
}

claim before owned.Whole.for_staff(_, _) inside http.run_route {
  http.Call<access.Mechanic>.verified returned _
    or any http.Call<access.CustomerOrMechanic>.verified returned user { user.staff is not none }
}

// Only a mechanic's request is shown the addresses that a ticket once had.
claim before views.find(_, visible, _) inside http.run_route {
  not visible.has_old_addresses
    or http.Call<access.Mechanic>.verified returned _
    or any http.Call<access.CustomerOrMechanic>.verified returned user { user.staff is not none }
}

claim never uses owned.Whole.shared except [notices.deliver]
claim never uses db.unchecked except [changes.apply]

// ## The server

fn add_routes(edit router: http.Router<Text>, mailer: Outbox, shop_url: Str) {
  from mailer, shop_url

  confirming.add_routes(edit router)
  tickets.add_routes(edit router)
  workshop.add_routes(edit router)
  answers.add_routes(edit router)
  router.background(() => confirming.mail_codes(mailer))
  notices.add_jobs(edit router, mailer, shop_url)
  router.background(storage.run)
  router.health("/healthz", () => true)
}

fn main() {
  system.private_file_modes()  // so that this machine's other users can't read what it saves
  host = settings.host("HOST") else "127.0.0.1"
  port = settings.port("PORT") else 8080
  mechanics = config.tokens_from_env("MECHANIC_TOKENS")
  shop_url = settings.url("SHOP_URL") else fail settings.invalid("SHOP_URL", "is required")
  tariff = storage.tariff_from_settings()
  http_config = http.Config { max_body: 65_536, staff_role: Int(Role.mechanic) }

  // Check the settings first, since a migration can't be undone.
  session.bearer_only()
  http_config.validate(host)
  _ = outbox.from_settings()

  var opened = db.open_from_settings(db.all_serializable())
  opened.migrate<database.Migrations>()

  cores.each(config.core_count(port), _ => {
    mailer = outbox.from_settings()  // Each core needs its own relay.
    with Db = opened,
        session.Sessions = session_sql.in_db(),
        settings.Given = settings.give(tariff) {
      http.serve(
        host,
        port,
        http_config,
        request => access.sign_in(request, mechanics),
        http.json_errors,
        router => add_routes(edit router, mailer, Str(shop_url)),
      )
    }
  })
}
