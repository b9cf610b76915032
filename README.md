# Corn Contracts and Loads

This is an HTTP service for a grain elevator, a business that buys and stores corn. Farmers agree
months ahead to deliver corn at a set price. At harvest, scale operators record each truck. The
service turns the load into payable bushels, divides it between the tenant and any landlords, fills
each one's contracts, and stores or sells the rest. The manager sells corn out of storage, settles
with the sellers, and sees which contracts are likely to finish short. The data is kept in Postgres.

NOTES.md has the finer rules, and AGENTS.md says how to work on the code.

## The words that it uses
- A **seller** is a farmer or a landlord. A **farm** says what percentage of its crop each one gets,
  and that never changes.
- A **load** is one truck's corn, and its **ticket** is the number that the scale gave it.
- A **contract** is a seller's promise to deliver some bushels, at a price, within a period. It's
  **eligible** for that seller's corn on any day of the period, and its **room** is what's still
  owed. Corn that no contract takes is **excess**, which is stored or sold for cash as they choose.
- A **posting** is something that the manager announces for a day, and that stands until the next
  of its kind. The kinds are the moisture and damage tables, a cash price and a storage rate.
- A **line** is an entry in the ledger. It says that some of a seller's bushels from one load went
  on a contract, were sold for cash or were stored, and what they earned, or it charges for storage.
  A wrong line is never edited. A further line reverses it.
- A **sale** sells some of a seller's stored corn.
- A **settlement** closes all of a seller's open lines, and says what the elevator owes for them.

## A first load
You need Stet, curl, and Postgres 14 or later. In the project's folder, these commands start the
server on a development database of its own, and wait until it's ready:

    export ADMIN_TOKEN=$(openssl rand -hex 16)
    stet run &
    until curl -s 127.0.0.1:8080/healthz; do sleep 1; done

Ann rents a farm from Bo, who gets 40% of the crop. She has sold 500 bushels ahead at $4.50. The
next commands set that up, record a truck and settle with her. Their ids assume an empty database.

    api() { curl -s -X "$1" "127.0.0.1:8080$2" -H "Authorization: Bearer $ADMIN_TOKEN" ${3:+--json "$3"}; echo; }

    api PUT /tables/2026-09-01 '{
      "moisture": [{"up_to": 15}, {"up_to": 20, "shrink": 7, "discount": 0.20}],
      "damage": [{"up_to": 5}, {"up_to": 10, "discount": 0.10}]}'
    api PUT /cash-prices/2026-10-05 '{"price": 4.00}'
    api POST /sellers '{"name": "Ann", "excess": "cash"}'
    api POST /sellers '{"name": "Bo", "excess": "storage"}'
    api POST /farms '{"name": "Home", "tenant_id": 1, "landlords": [{"seller_id": 2, "percent": 40}]}'
    api POST /contracts '{"seller_id": 1, "bushels": 500, "price": 4.50,
      "opens_on": "2026-10-01", "deadline": "2026-10-31"}'
    api POST /loads '{"ticket": "1001", "farm_id": 1, "delivered_on": "2026-10-05",
      "gross_pounds": 80000, "tare_pounds": 24000, "moisture": 18, "damage": 2}'
    api POST /settlements '{"seller_id": 1}'

In a table, a reading takes the first row whose `up_to` reaches it. `shrink` is the percentage taken
off the weight, and `discount` is dollars a bushel off the price. So the truck's 1,000 bushels
shrink by 7% to 930. Bo's 372 are stored. Of Ann's 558, 500 fill her contract and 58 are sold for
cash, each at 20 cents off, and she's settled for $2,370.40.

### Correcting it
Suppose that the tare was misread. The correction's lines go in Ann's next settlement, which is for
-$212.04:

    api POST /loads/1/corrections '{"reason": "Tare misread", "tare_pounds": 29600}'
    api POST /settlements '{"seller_id": 1}'
    api GET '/lines?settlement_id=2'

A settlement never changes, so her first still shows a tare of 24,000, and her second shows 29,600.

A correction can change any field that the load was recorded with. It goes by the contracts, tables
and cash prices as they stood when the load was recorded. If one of those was keyed late or wrongly,
a manager can add `"use_current_contracts": true`, `"use_current_postings": true` or both. An
operator who asks for either gets 403.

Correcting or voiding one load never moves another, so look at `GET /waiting-loads` before you
settle. A load is waiting if a contract that's eligible for it has room, while that seller's corn in
it is stored, sold for cash or on a later contract. A correction with just a reason moves it.

### Selling what was stored
This sells 100 of Bo's bushels for $380, less $10 for the 50 days of storage that weren't free:

    api PUT /storage-rates/2026-10-01 '{"per_day": 0.002, "free_days": 10}'
    api POST /storage-sales '{"seller_id": 2, "bushels": 100, "sold_on": "2026-12-04"}'

A sale takes the seller's oldest corn first. That fills their contracts that are eligible on
`sold_on`, and the rest gets that day's cash price. Each load's corn carries its own discount, and
is charged at the rate for its delivery day. Unlike a correction, a sale goes by the contracts and
postings as they now stand. Voiding it reverses each of its lines, settled or not, and so stores the
corn again.

## The API
Send a bearer token, and JSON. An account is a `seller`'s, an `operator`'s or a `manager`'s, and
"staff" is the last two. Where anyone may call, a seller reaches only their own records.

| Route | Who | What it does |
|-|-|-|
| `GET`, `POST /accounts` | manager | Takes `name`, `role`, and a `seller_id` for a seller |
| `POST`, `DELETE /accounts/:id/token` | manager | Issues a token in place of the last, or revokes it |
| `POST /sellers` | manager | Adds a farmer or a landlord |
| `GET /sellers`, `/sellers/:id/balance` | anyone | A balance is stored bushels and unsettled dollars |
| `PUT /sellers/:id/excess` | anyone | Sets `excess` to `storage` or `cash`, for later loads |
| `POST /farms`, `/farms/:id/retire` | manager | Adds a farm with its shares, or closes it to new loads |
| `GET /farms`, `/farms/:id` | staff | One farm comes with its shares |
| `PUT /tables/:day`, `/cash-prices/:day`, `/storage-rates/:day` | manager | Posts what stands from that day until the next posting |
| `DELETE /tables/:day`, `/cash-prices/:day`, `/storage-rates/:day` | manager | Removes the posting for exactly that day, or gets 404. The one before it, if any, then stands. No recorded load or sale changes |
| `GET /tables`, `/cash-prices`, `/storage-rates` | anyone | Lists the postings, each with its `starts_on`, earliest first |
| `GET /tables/:day`, `/cash-prices/:day`, `/storage-rates/:day` | anyone | Shows what stands on that day |
| `POST /contracts`, `PATCH /contracts/:id` | manager | Writes a contract, or amends its bushels, price or dates |
| `GET /contracts`, `/contracts/:id` | anyone | Filters by `seller_id` |
| `POST /loads` | staff | Records and applies a load |
| `POST /loads/:id/corrections`, `/loads/:id/void` | staff, or once settled a manager | Takes a `reason`, and for a correction any fields to change |
| `GET /loads`, `/loads/:id` | anyone | Filters by `farm_id` or `ticket`. One load comes with its lines |
| `GET /loads/:id/corrections` | anyone | A seller gets those where they shared in the load just before or just after |
| `GET /waiting-loads` | staff | Lists loads whose corn passed over a contract that now has room. Filters by `seller_id` |
| `POST /storage-sales`, `/storage-sales/:id/void` | manager | Sells a seller's stored corn, or takes a `reason` and reverses the sale |
| `GET /storage-sales`, `/storage-sales/:id` | anyone | Filters by `seller_id`. One sale comes with its lines |
| `GET /lines` | anyone | Filters by any of `load_id`, `storage_sale_id`, `seller_id`, `contract_id`, `settlement_id` and `is_settled` together. Any other name is ignored |
| `POST /settlements` | manager | Settles all of a seller's open lines, and replies with the totals and loads |
| `GET /settlements`, `/settlements/:id` | anyone | Shows totals. Filters by `seller_id`. One settlement comes with its loads |
| `GET /shortfalls` | manager | Lists contracts that will be short at each seller's pace over the last `days` (7). `short_after_storage` is what their stored corn wouldn't cover |
| `GET /healthz` | no token | Says that the server is up. It doesn't ask the database |

A sale gives each of its loads a negative `storage` line, `contract` and `cash` lines, and a
`storage_charge` line unless the charge is zero. All of them have the `storage_sale_id`.

A settlement's totals are `sold_bushels`, `stored_bushels`, `storage_charges` and `amount`, which is
after the charges. Its `loads` has a row for each load, with that load's part of the four totals.
The row also has the `load_id`, `ticket`, `delivered_on`, `gross_pounds`, `tare_pounds`, `moisture`
and `damage`, as they stood when the settlement was made.

Lists come 200 at a time, so pass a page's `next` as `after`. Send an `idempotency-key` header to
make a write safe to retry. Each copy of the server takes 100 writes an hour from a seller's
account, and answers any more with 429. If the database falters, the answer is a 5xx, usually 503,
so try again.

## Running it for real
Give the server a Postgres database, and it creates its own tables. Several copies can share one.

    stet build
    DATABASE_URL=postgres://elevator@localhost/elevator TIME_ZONE=America/Chicago tmp/main

`ADMIN_TOKEN` has to be set, as above, and signs in the first manager. The API can't replace or
revoke it, so to do that, restart each copy with a new one. `TIME_ZONE` says what day it is, and is
UTC if unset. `HOST` and `PORT` default to 127.0.0.1 and 8080.

### Upgrading
A new build upgrades the database when it starts. **Stop the old copies first.** On an upgraded
database they may fail to correct or void a load, correct one by the wrong tables, or fail to read a
storage charge, and they may refuse to start again.

Older builds kept less history, so an upgrade fills in what your build didn't keep:
- **If it kept no history of contracts,** its loads see them as they stood at that upgrade. So a
  correction can pick up a contract that was entered or amended between the load and the upgrade.
  A load can also be on a contract whose period had been moved off its day. It's then waiting only
  if an eligible contract with room comes before that one, but any correction that keeps its day
  takes it off that one.
- **If it kept no history of tables and cash prices,** its loads likewise see those as they stood at
  that upgrade. If that changes the discount of sold bushels, a correction gets `stored_corn_sold`.
  Void the sale, or post the old tables again and correct the load with `use_current_postings`.
- **If its settlements had no rows,** those are worked out from their loads' corrections.

## What's proved, and what's only tested
The calculations are proved for every input. The SQL that feeds them and saves their answers isn't
proved. The database checks much of what's saved, and the rest is only tested.

### Proved
- **Grading.** Each reading takes the right row, and grading refuses only corn that's past a table.
  Payable bushels are the net weight, less the moisture shrink and then the damage shrink, at 56
  pounds a bushel, to the nearest hundredth. The two rows' discounts are added.
- **Dividing.** A load's portions, with any bushels already sold, add up to its payable bushels
  exactly. Each seller gets their percentage to within a hundredth, and their excess goes where
  they chose.
- **Filling.** A load or a sale fills only the seller's own eligible contracts, at their prices, and
  overfills none. It goes by earliest deadline, and then by which was entered first, and leaves no
  excess while one has room.
- **Earnings.** Corn earns its bushels times its price less its load's discount, to the nearest
  cent. The discount takes at most the whole price.
- **Correcting.** The further lines bring each seller to just the corrected bushels and dollars.
- **Selling.** A sale takes just what was asked for, oldest first, from loads delivered by its day,
  and no more than each has stored. Each load's charge is its bushels times its rate times the days
  beyond the free ones, to the nearest cent. Of the sale's lines, only each load's totals are
  proved.
- **Refusing.** Dividing and selling fail only for too little corn or a missing cash price.
- **Access.** A correction takes the step that adopts the current contracts or postings only if a
  manager asked for it. A seller's contracts, lines, sales and settlements go through a filter with
  their own id, though the filter itself is only tested.

The proofs assume that a farm's shares add up to 100, and that no seller, contract or load is listed
twice. They don't rule out a panic, which would fail the request and record nothing.

### Checked by the database on every write
- A load's lines add up to its bushels, and each seller's to their share. No two live loads have
  one ticket.
- A line fills only its seller's contract, and no contract is overfilled. A new line follows the
  deadline order, periods, prices, discount, choice and rate that apply to it, or reverses a line.
- Nobody sells more than they've stored, and a load with sold bushels keeps its day and discount.
- A settlement's totals are the sums of its lines. Neither it nor its tickets can be changed, and
  nor can a line's bushels or money. A sale changes only by being voided.

The top of src/database.stet lists these checks. Some rely on serializable transactions, which are
all that the server uses. The server itself checks the caller's token and role on every request.

### Only tested
- **That the calculations get the right inputs, and that their answers are saved.** This includes
  which contracts and postings a load sees, what's stored or sold, and who gets an odd hundredth.
  test/season.py takes 1,600 random steps on both the server and a plain model, and compares them.
- **What's listed and reported.** That's a settlement's rows, balances, waiting loads, the shortfall
  report and the filters on lists.
- **Who may see and do what.** src/main.tests tries each route as the wrong caller, and
  src/access.tests checks that one seller's business changes no reply to another, apart from ids.
- **Races, retries, outages and the largest inputs.** test/harvest.py runs races and large inputs
  on two servers. test/outage.py cuts off the database at each round trip of every route.
- **Everything else,** such as upgrades, mending a ticket, and which refusal comes first.

To check it all, run `stet prove --thorough`, and then `stet test --thorough --scripts`.
