# The database today

These are the tables and rules that the migrations in database.stet leave. A test compares the names and types here with a real database's, so update this page when you add a step. Amounts are whole cents. The server library keeps tables of its own for codes, sessions, jobs, retries and locks.

Postgres refuses a commit that breaks one of the rules, even if it's made by hand.

## ticket

| Column | Type | |
|-|-|-|
| `id` | bigint | The primary key |
| `email` | text | The customer's address, in lower case |
| `bike` | text | |
| `problem` | text | |
| `taken_in_at` | timestamptz | |
| `estimate_cents` | bigint | |
| `status` | text | |
| `approved_cents` | bigint or null | The total of the approval that counts |
| `is_waiting_for_parts` | boolean | |
| `storage_cents_per_day` | bigint | |
| `next_storage_at` | timestamptz or null | When the next storage day is due |
| `corrections` | bigint | How often the server has changed the address. Waiting mail goes by this |

It's indexed by address, by status and by `next_storage_at`.

- `estimate_adds_up`: The estimate is the sum of the lines.
- `work_is_approved`: An approved, started or finished ticket is within 110 percent of `approved_cents`.
- `owners_last_approval_counts`: `approved_cents` is the last approval's total if that's by the ticket's address, and otherwise null.
- `new_address_is_asked`: The address only changes while the ticket is open, and it's then left a draft, quoted or paused.
- `no_work_while_waiting`: It isn't in progress while it waits for parts.
- `storage_follows_the_wait`: `next_storage_at` is set just while an approved ticket waits for parts, unless its storage is free.
- `storage_price_is_final`: The storage price never changes.
- `status_is_known`: The status is one of the server's eight.
- `ticket_is_in_range`: The estimate and the storage price are within their limits, and no time is infinite.

## ticket_line

| Column | Type | |
|-|-|-|
| `ticket_id` | bigint | With `id`, the primary key |
| `id` | bigint | It's 0 for the storage line |
| `kind` | text | |
| `description` | text | |
| `quantity` | bigint | |
| `unit_cents` | bigint | |

- `storage_is_one_line`: A line is for storage if its id is 0, and not otherwise.
- `storage_has_its_price`: That line has the ticket's storage price.
- `kind_is_known`: The kind is `labor`, `part` or `storage`.
- `line_is_in_range`: The quantity and the price are within their limits.

## approval

| Column | Type | |
|-|-|-|
| `ticket_id` | bigint | With `number`, the primary key |
| `number` | bigint | |
| `email` | text | Who approved. After a correction, it's no longer the ticket's address |
| `total_cents` | bigint | |
| `approved_at` | timestamptz | |

- `approved_by_owner`: A new approval is by the address that the ticket has then.
- `approvals_are_numbered`: A ticket's approvals are numbered from 1, with no gaps.
- `approval_is_final`: None is edited.
- `approval_is_kept`: None is deleted without its ticket.
- `approval_is_in_range`: The total is within its limit, and the time isn't infinite.

## offer

| Column | Type | |
|-|-|-|
| `ticket_id` | bigint | With `id`, the primary key. Deleting a ticket deletes its offers |
| `id` | bigint | |
| `terms` | jsonb | `{reason, lines, replaces}`, which is `Terms` in offers.stet |
| `status` | text | |

- `offer_ends_once`: Only an offer's status changes, and only while it's open.
- `offer_is_kept`: None is deleted without its ticket.
- `open_offers_can_be_taken`: An open offer is on a quoted, approved, started or paused ticket, and replaces only labor and parts lines that it has.
- `edit_lapses_offers`: A line isn't edited while an offer that replaces it stays open.
- `offer_status_is_known`: The status is one of the server's five.
- `offered_lines_are_in_range`: Each offered line is labor or a part, with a quantity and a price within their limits.

## address_change

| Column | Type | |
|-|-|-|
| `ticket_id` | bigint | With `id`, the primary key. Deleting a ticket deletes its entries |
| `id` | bigint | |
| `from_email` | text | |
| `to_email` | text | |
| `mechanic` | text | Their name in `MECHANIC_TOKENS` |
| `changed_at` | timestamptz | |

- `correction_is_recorded`: When a ticket's `corrections` changes, its last entry has the addresses before and after.
- `address_change_is_final`: No entry is edited.
- `address_change_is_kept`: None is deleted without its ticket.
- `changed_at_is_finite`: The time isn't infinite.

## What Postgres doesn't check

It can't tell that an approval or an entry which was added by hand isn't real, or that an offer which was marked accepted by hand wasn't. One transaction can still reopen a closed ticket to change its address, or delete a line that an open offer replaces and insert another with its id. It doesn't check that an address can be mailed, or the shape of an offer's JSON beyond its lines' kinds and amounts.

The rules on known values and ranges in `ticket`, `ticket_line` and `approval` only apply to rows as they're written, so an older row may break them.
