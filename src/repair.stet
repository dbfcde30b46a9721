// The rules of a repair, as plain code on plain values. Every change to a ticket is an Action, and
// goes through `Repair.apply`, so the claims there also cover any action that's added later.
import json { Json }
import maps
import sql { Row }

// These are far beyond any real repair. They keep a ticket quick to load, and every amount exact in
// any client's JSON.
pub const max_lines = 200
pub type Total = Int where 0 <= it <= 1_000_000_000_000
pub type Price = Int where 0 <= it <= 100_000_000
pub type Quantity = Int where 1 <= it <= 100_000

pub type LineKind = labor | part
pub LineKind is Json, Row

pub data Line { kind: LineKind, description: Text, quantity: Quantity, unit_cents: Price }
pub Line is Row

pub fn Line.cents(self) -> Int { @quantity * @unit_cents }

pub data Ticket { estimate_cents: Total = 0 }
pub Ticket is Row

// A ticket with all that belongs to it. The lines are keyed by their ids.
pub data Repair { ticket: Ticket = Ticket {}, lines: Map<Int, Line> = Map() }

pub type Action = add_line(Line) | replace_line(id: Int, line: Line) | remove_line(id: Int)

pub type Refusal = no_such_line | too_many_lines | estimate_too_large

// ## What's true of every ticket

fn Repair.adds_up(self) -> Bool {
  @ticket.estimate_cents == maps.sum(@lines, line => line.quantity * line.unit_cents)
}

pub fn Repair.is_valid(self) -> Bool { @adds_up() }

// ## Changing a ticket

// A refused action may leave the repair half changed, so the caller has to discard it.
pub fn Repair.apply(edit self, action: Action) {
  claim if succeeds and (old self).is_valid() { @is_valid() }

  match action {
    :add_line(line) => {
      if @lines.size >= max_lines { fail Refusal.too_many_lines }
      maps.add(edit @lines, line)
      @reprice()
    }
    :replace_line(id, line) => {
      if not @lines.has(id) { fail Refusal.no_such_line }
      @lines[id] = line
      @reprice()
    }
    :remove_line(id) => {
      _ = @lines.swap_remove(id) else fail Refusal.no_such_line
      @reprice()
    }
  }
}

fn Repair.reprice(edit self) {
  sum = maps.sum(@lines, line => line.cents())
  @ticket.estimate_cents = Total.of(sum) else fail Refusal.estimate_too_large
}
