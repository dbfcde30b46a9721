// The job that adds a storage day to each ticket that has waited another one.
import settings
import server/db { Tx }
import server/jobs_sql
import ./access
import ./changes
import ./repair

// The ticket's price for a day is copied from this when the bike is taken in.
pub data Tariff { cents_per_day: repair.Price }

pub fn tariff_from_settings() -> Tariff {
  // `settings.int` would take 2.00 for 2 cents.
  cents_per_day = settings.parsed(
    "STORAGE_CENTS_PER_DAY",
    text => repair.Price.of(try text.parse_digits(10)),
    "in whole cents, as digits alone, from 0 to 100000000",
  ) else fail settings.invalid("STORAGE_CENTS_PER_DAY", "is required, in whole cents, and may be 0")
  Tariff { cents_per_day }
}

pub fn run() {
  jobs_sql.times(access.tickets_for_storage(), "next_storage_at", key: "id").when_due(add_day)
}

// After an outage the next day is due already, so this runs again until it has caught up.
fn add_day(_: Text, edit tx: Tx, key: Str) { changes.add_storage_day(edit tx, ticket_id(key)) }

fn ticket_id(key: Str) -> Int { key.to_int() else panic("a ticket's id is a number") }
