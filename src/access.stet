// Who is calling, and which rows they may reach. A statement takes each table from one of these
// functions, and the library adds the owner's condition, so a handler can't forget it.

import sql
import server/auth
import server/config
import server/http { Staff }
import server/tables

// ## Callers

// In order of rank, since the library knows a role by its number.
pub type Role = customer | mechanic

pub type Mechanic = Staff<Text>

pub fn sign_in(request: http.SignInRequest, mechanics: config.Tokens) -> auth.SignIn<Text> {
  // No address has a colon before its @, so the prefix keeps a mechanic from being taken for a
  // customer, whatever their name is.
  proof = auth.verify_token(request.bearer(), mechanics)
  auth.by_proof_lookup(proof, proved => :found("mechanic:{proved.id}", Int(Role.mechanic)))
}

// ## Tables

pub type Tickets {}

Tickets is tables.OfMember {
  name = "ticket"
  member_column = "email"
}

pub fn all_tickets(mechanic: Mechanic) -> sql.Writable<Tickets, sql.Everyone> {
  Tickets.whole().for_staff(mechanic)
}
