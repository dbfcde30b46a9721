// Runs the real server beside a database, on a simulated network and clock, and tests its settings.
// The other tests that do so are in tests/, with a file for each subject.
import sql
import server/db { Schema }
import server/scenarios { kill, mail_relay_address, move_clock, start, wait }
import server/test_db
import ./tests/helpers/requests { take_in, ticket }

with main

// ## Running the server

pub const mechanic_token: Str = "the-mechanics-token-for-tests"
pub const mias_token: Str = "another-mechanics-token-for-tests"

fn usual_settings() -> List<Text> {
  [
    "MECHANIC_TOKENS=max:{mechanic_token},mia:{mias_token}",
    "SMTP={mail_relay_address("smtp")}",
    "SHOP_URL=https://shop.example.com/repairs",
    "STORAGE_CENTS_PER_DAY=400",
    "MAIL_FROM=shop@example.com",
  ]
}

pub fn with_server(scene: fn()) { with_database(database.Migrations.steps, [], scene) }

// The server runs any migrations that come after `migrated`.
pub fn with_database(migrated: [db.Step], inserts: [Sql], autostart: Bool = true, scene: fn()) {
  test_db.run(main, migrated, autostart, settings: usual_settings(), inserts: inserts, scene)
}

// Moves the date, and gives the jobs time to catch up.
pub fn pass(time: Duration) {
  move_clock(time)
  wait(10s)
}

// Sends statements to the scene's database in one transaction, and says why if that's refused.
pub fn by_hand(statements: [sql.Statement]) -> Text {
  with db.Pool = db.new_pool(), Db = test_db.of_scene() {
    db.transaction(tx => {
      for statement in statements { _ = tx.execute(statement) }
    }) catch refusal {
      return if refusal.cause is :constraint(name) { name } else { "{refusal}" }
    }
  }

  "saved"
}

// ## Settings

test "the server doesn't start without the shop's address, or a sender for its mail" {
  missing = each("SHOP_URL", "MAIL_FROM")
  others = usual_settings().filter(setting => not setting.starts_with(missing))
  test_db.run(main, database.Migrations.steps, autostart: false, settings: others, () => {
    refused = scenarios.run_command("")
    expect refused.exit_code == 2
    expect refused.stderr.contains(missing) and refused.stderr.contains("is required")
  })
}

test "the server only starts with a storage price that's digits alone, and in range" {
  with_server(() => {
    not_digits: List<Text> = ["2.00", "2.", "2e2", "2.50", "+200", "-1", "-0", "2 00", "2_00", "２"]
    for price in not_digits + ["100000001", "9".repeat(30), " ", ""] {
      refused = scenarios.run_command("STORAGE_CENTS_PER_DAY='{price}'")
      expect refused.stderr.contains("STORAGE_CENTS_PER_DAY")
      expect refused.stderr.contains("whole cents") and refused.exit_code == 2
    }

    for price in ["200", "0200", " 200 ", "0", "100000000"] {
      kill()
      start(["STORAGE_CENTS_PER_DAY={price}"])
      expect ticket(take_in("bo")).int_at("storage_cents_per_day") == price.trim().to_int()
    }
  })
}
