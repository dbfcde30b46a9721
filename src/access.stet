// Who is calling, and which rows they may reach. A statement takes each table from one of these
// functions, and the library adds the owner's condition, so a handler can't forget it.

import error
import sql
import server/auth
import server/config
import server/http { MaybeStaff, SignedIn, Staff }
import server/owned
import server/session
import server/tables
import server/verbs

// ## Callers

// In order of rank, since the library knows a role by its number.
pub type Role = customer | mechanic

pub type Mechanic = Staff<Text>

pub type CustomerOrMechanic = MaybeStaff<Text>

// Someone who has confirmed that an address is theirs, which is `owner.id`. A mechanic isn't one.
pub check Customer { pub readonly owner: auth.Owner }

pub Customer is verbs.Caller<Text> {
  checks = ["customer"]

  fn admit(take by: SignedIn<Text>, _given: (), edit _tx: verbs.NoDatabase) -> Customer {
    if by.role != Int(Role.customer) { fail error.forbidden("Only a customer can do that.") }
    Customer { owner: by.owner() }
  }
}

// Parts can take weeks, so a session doesn't end early for being idle.
pub const sessions = session.Rules { lifetime: 720h, idle_timeout: 720h, token_transport: :bearer }

// A session ends if its stamp changes. Customers have no password, so theirs never does.
pub const stamp: Str = "confirmed"

pub fn sign_in(request: http.SignInRequest, mechanics: config.Tokens) -> auth.SignIn<Text> {
  proof = auth.verify_token(request.bearer(), mechanics)
  if proof is not none { return auth.by_proof(proof, Int(Role.mechanic)) }

  session.identify(request, sessions, email => {
    :found(session.Stamp { hash: stamp }, email, Int(Role.customer))
  })
}

// ## Tables

pub type Tickets {}

Tickets is tables.OfMember {
  name = "ticket"
  member_column = "email"
}

pub type Lines {}

Lines is tables.OfParent {
  Parent = Tickets
  name = "ticket_line"
  parent_column = "ticket_id"
}

pub type Approvals {}

Approvals is tables.OfParent {
  Parent = Tickets
  name = "approval"
  parent_column = "ticket_id"
}

pub type Offers {}

Offers is tables.OfParent {
  Parent = Tickets
  name = "offer"
  parent_column = "ticket_id"
}

pub type AddressChanges {}

AddressChanges is tables.OfParent {
  Parent = Tickets
  name = "address_change"
  parent_column = "ticket_id"
}

pub fn tickets_of_shop(mechanic: Mechanic) -> sql.Writable<Tickets, sql.Everyone> {
  Tickets.whole().for_staff(mechanic)
}

pub fn tickets_of_customer(customer: Customer) -> sql.Writable<Tickets, sql.OneOwner> {
  Tickets.writable(customer.owner)
}

// This gives no access by itself, but lets a job find the tickets that are due.
pub fn tickets_for_storage() -> owned.Whole<Tickets, auth.MemberMarker> { Tickets.whole() }

// The tickets that someone may read, with all that belongs to them.
pub type Visible {
  pub readonly tickets: sql.Rows<Tickets>,
  parents: sql.Parents<Tickets>,
  pub readonly has_old_addresses: Bool = false,  // They may be other customers'.
}

pub fn Visible.lines(self) -> sql.Rows<Lines> { Lines.under(@parents).readable() }

pub fn Visible.approvals(self) -> sql.Rows<Approvals> { Approvals.under(@parents).readable() }

pub fn Visible.offers(self) -> sql.Rows<Offers> { Offers.under(@parents).readable() }

pub fn Visible.address_changes(self) -> sql.Rows<AddressChanges>? {
  if @has_old_addresses { AddressChanges.under(@parents).readable() } else { none }
}

fn everything(all: sql.Writable<Tickets, sql.Everyone>) -> Visible {
  Visible { tickets: all.read_only(), parents: all.as_parents() }
}

pub fn visible_to_mechanic(mechanic: Mechanic) -> Visible {
  Visible { ..everything(Tickets.whole().for_staff(mechanic)), has_old_addresses: true }
}

// This has no caller, so package.stet keeps it to notices.stet.
pub fn visible_to_notices() -> Visible {
  claim if succeeds { not result.has_old_addresses }

  everything(Tickets.whole().shared())
}

pub fn visible_to_owner(owner: auth.Owner) -> Visible {
  claim if succeeds { not result.has_old_addresses }

  Visible { tickets: Tickets.readable(owner), parents: Tickets.as_parents(owner) }
}

// A mechanic sees every ticket, and a customer only those for their address.
pub fn visible_to(user: CustomerOrMechanic) -> Visible {
  if user.staff is some(mechanic) { return visible_to_mechanic(mechanic) }
  visible_to_owner(user.caller.owner())
}
