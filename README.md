# Corn Contracts and Loads

A grain elevator's HTTP service, on Postgres. Scale operators record truckloads. The service turns
each into payable bushels by the elevator's tables, divides it between the tenant and any landlords,
fills each seller's contracts, and stores or sells the rest. The manager sells corn out of storage,
settles with sellers, and sees which contracts are likely to finish short. NOTES.md has the finer
rules and open questions.

## Running it
It needs a Postgres database, version 14 or later, and creates its own tables.

    stet build
    export ADMIN_TOKEN=$(openssl rand -hex 16)
    DATABASE_URL=postgres://elevator@localhost/elevator TIME_ZONE=America/Chicago tmp/main &

`ADMIN_TOKEN` signs in the first manager. The API can't replace or revoke it, so to do that, restart
each copy with a new one. `TIME_ZONE` says what day it is, and is UTC if unset.
`HOST` and `PORT` default to 127.0.0.1 and 8080. Several copies can share a database.

## A first load
Ann rents a farm from Bo, who gets 40% of the crop. She has sold 500 bushels ahead at $4.50.

    api() { curl -s -X "$1" "127.0.0.1:8080$2" -H "Authorization: Bearer $ADMIN_TOKEN" ${3:+--json "$3"}; echo; }

    api PUT /tables/2026-09-01 '{
      "moisture": [{"up_to": 15}, {"up_to": 20, "shrink": 7, "discount": 0.20}],
      "damage": [{"up_to": 5}, {"up_to": 10, "discount": 0.10}]}'
    api PUT /cash-prices/2026-10-05 '{"price": 4.00}'
    api POST /sellers '{"name": "Ann", "excess": "cash"}'
    api POST /sellers '{"name": "Bo", "excess": "storage"}'
    api POST /farms '{"name": "Home", "tenant_id": 1, "landlords": [{"seller_id": 2, "percent": 40}]}'
    api POST /contracts '{"seller_id": 1, "bushels": 500, "price": 4.50,
      "opens_on": "2026-10-01", "deadline": "2026-10-31"}'
    api POST /loads '{"ticket": "1001", "farm_id": 1, "delivered_on": "2026-10-05",
      "gross_pounds": 80000, "tare_pounds": 24000, "moisture": 18, "damage": 2}'
    api POST /settlements '{"seller_id": 1}'

The truck held 1,000 bushels, which shrink by 7% to 930. Bo's 372 are stored. Of Ann's 558, 500 fill
her contract and 58 are sold for cash, each at 20 cents off, so she's settled for $2,370.40. If the
tare was misread, the correction comes in her next settlement, which is for -$212.04:

    api POST /loads/1/corrections '{"reason": "Tare misread", "tare_pounds": 29600}'
    api POST /settlements '{"seller_id": 1}'
    api GET '/lines?settlement_id=2'

## A settlement's tickets
One settlement comes with `loads`, which has a row for each load that has a line in it, even if
those lines come to nothing. Rows go by delivery day and then in recorded order, and aren't paged.
Each has the `load_id`, `ticket`, `delivered_on`, `gross_pounds`, `tare_pounds`, `moisture` and
`damage`, and that load's part of the `sold_bushels`, `stored_bushels`, `storage_charges` and
`amount`. Whoever may read a settlement reads all of its rows.

A settlement never changes, so **a row shows its load as it stood when the settlement was made.**
Ann's first still has a tare of 24,000, and her second has 29,600. The upgrade works out the rows of
earlier settlements from their loads' corrections.

## Mending a ticket number
A correction takes `ticket`, in the same form as a new load's, even if the load has sold bushels. It
gets 409 `duplicate_ticket` if another live load has that number. The old one is freed, and the
correction's record shows it as `earlier_ticket`. Earlier settlements keep the old one.

## Corrections and contracts
A correction sees contracts as they stood when its load was recorded, apart from their room. One
that was entered since takes none of the load, and a later price or period doesn't apply to it.

If a contract was keyed late or wrongly, a manager can add `"use_current_contracts": true` to a
correction. That one sees contracts as they now stand, and the load's later corrections see them as
of that moment. An operator who sends it gets 403.

Correcting or voiding one load never moves another, so look at `GET /waiting-loads` before you
settle. A load is waiting if a contract that's eligible for it has room, while that seller's corn
in it is stored, sold for cash or on a later contract. Correcting it, with just a reason, moves it.

Earlier builds kept no history of contracts, so **a load from before the upgrade sees them as they
stood at the upgrade.** Correcting it can still pick up a contract that was entered or amended
between its recording and the upgrade. Stop the old copies before you upgrade, since afterward they
can't correct or void a load, and won't start again.

## Corrections, tables and cash prices
A correction sees the tables and cash prices as they stood when its load was recorded, even if it
changes the day or the farm.

If either was posted late or wrongly, a manager can add `"use_current_postings": true` to a correction.
That one sees them as they now stand, and the load's later corrections see them as of that moment,
even if it added no line, but not if it was refused. An operator who sends it gets 403. It and
`use_current_contracts` are independent. A sale always goes by the price and rate now on record.

Earlier builds kept no history of these either, so **a load from before that upgrade sees them as
they stood at the upgrade.** Correcting it can still pick up what was posted between its recording
and the upgrade. If that changes the discount of sold bushels, it gets `stored_corn_sold`, until the
sale is voided, or the old tables are posted again and used with `use_current_postings`. Stop the
old copies before you upgrade, since they'd go on correcting loads by the latest tables. They won't
start again.

## Selling stored corn
Bo's share is in storage. With a rate posted for his load's day, this sells 100 bushels of it for
$380, less $10 for the 50 days that weren't free:

    api PUT /storage-rates/2026-10-01 '{"per_day": 0.002, "free_days": 10}'
    api POST /storage-sales '{"seller_id": 2, "bushels": 100, "sold_on": "2026-12-04"}'

A sale takes the seller's oldest corn first, from loads delivered by `sold_on`, or gets 409
`not_enough_stored`. That fills their contracts whose period includes `sold_on`, as they now stand,
earliest deadline first, and the rest sells at that day's cash price. Each bushel carries its own
load's discount. Each load gets a negative `storage` line, `contract` and `cash` lines, and a
`storage_charge` line unless the charge is zero. All of them have the `storage_sale_id`.

A load goes by the rate on record for its delivery day, and is free if there's none. `per_day` is 0
to 1 dollar a bushel, and `free_days` is 0 to 365. A charge can exceed the proceeds. A settlement's
`amount` includes charges, and its `storage_charges` totals them.

Voiding a sale reverses each of its lines, settled or not, and stores the corn again. Until then, a
correction leaves the sold bushels as they are, and they never make a load waiting. A correction or
a void gets 409 `stored_corn_sold` if it would leave a seller less of the load than they've sold, or
change the day or the discount of a load with sold bushels.

A build from before there were sales won't start on an upgraded database. Stop any that are running
before you upgrade, since they can't read a charge.

## The API
Send a bearer token, and JSON. An account is a `seller`'s, an `operator`'s or a `manager`'s, and
"staff" is the last two. Where anyone may call, a seller reaches only their own records.

| Route | Who | What it does |
|-|-|-|
| `GET`, `POST /accounts` | manager | Takes `name`, `role`, and a `seller_id` for a seller |
| `POST`, `DELETE /accounts/:id/token` | manager | Issues a token in place of the last, or revokes it |
| `POST /sellers` | manager | Adds a farmer or a landlord |
| `GET /sellers`, `/sellers/:id/balance` | anyone | A balance is stored bushels and unsettled dollars |
| `PUT /sellers/:id/excess` | anyone | Sets `excess` to `storage` or `cash`, for later loads |
| `POST /farms`, `/farms/:id/retire` | manager | Adds a farm with its shares, or closes it to new loads |
| `GET /farms`, `/farms/:id` | staff | One farm comes with its shares |
| `PUT /tables/:day`, `/cash-prices/:day`, `/storage-rates/:day` | manager | Posts what stands from that day until the next posting |
| `DELETE /tables/:day`, `/cash-prices/:day`, `/storage-rates/:day` | manager | Removes the posting for exactly that day, or gets 404. The one before it, if any, then stands. No recorded load or sale changes |
| `GET /tables`, `/cash-prices`, `/storage-rates` | anyone | Lists the postings, each with its `starts_on`, earliest first |
| `GET /tables/:day`, `/cash-prices/:day`, `/storage-rates/:day` | anyone | Shows what stands on that day |
| `POST /contracts`, `PATCH /contracts/:id` | manager | Writes a contract, or amends its bushels, price or dates |
| `GET /contracts`, `/contracts/:id` | anyone | Filters by `seller_id` |
| `POST /loads` | staff | Records and applies a load |
| `POST /loads/:id/corrections`, `/loads/:id/void` | staff, or once settled a manager | Takes a `reason`, and for a correction any fields to change |
| `GET /loads`, `/loads/:id` | anyone | Filters by `farm_id` or `ticket`. One load comes with its lines |
| `GET /loads/:id/corrections` | anyone | A seller gets those where they shared in the load just before or just after |
| `GET /waiting-loads` | staff | Lists loads whose corn passed over a contract that now has room. Filters by `seller_id` |
| `POST /storage-sales`, `/storage-sales/:id/void` | manager | Sells a seller's stored corn, or takes a `reason` and reverses the sale |
| `GET /storage-sales`, `/storage-sales/:id` | anyone | Filters by `seller_id`. One sale comes with its lines |
| `GET /lines` | anyone | Filters by any of `load_id`, `storage_sale_id`, `seller_id`, `contract_id`, `settlement_id` and `is_settled` together. Any other name is ignored |
| `POST /settlements` | manager | Settles all of a seller's open lines, and replies with the totals and loads |
| `GET /settlements`, `/settlements/:id` | anyone | Shows totals. Filters by `seller_id`. One settlement comes with its loads |
| `GET /shortfalls` | manager | Lists contracts that will be short at each seller's pace over the last `days` (7). `short_after_storage` is what their stored corn wouldn't cover |
| `GET /healthz` | no token | Says that the server is up. It doesn't ask the database |

In a table, a reading takes the first row whose `up_to` reaches it. `shrink` is the percentage taken
off the weight, and `discount` is dollars a bushel off the price. Lists come 200 at a time: pass a
page's `next` as `after`. Send an `idempotency-key` header to make a write safe to retry. Each copy
of the server takes 100 writes an hour from a seller's account, and answers any more with 429. If
the database falters, the answer is a 5xx, usually 503, and never a refusal, so try again.

## What's proved, checked and tested
**Proved of a load:**
- Moisture and damage each take the first row of their table that reaches them. Grading refuses
  corn only if it's past a table.
- Payable bushels are the net weight, less the moisture shrink and then the damage shrink, at 56
  pounds a bushel, to the nearest hundredth. More weight or less shrink never gives fewer. The
  load's discount is the sum of the two rows' discounts.
- A load is divided into portions, each of which is one seller's corn on a contract, sold for cash
  or stored. With any bushels already sold out of storage, they add up to its payable bushels
  exactly. Each seller gets their percentage, to within a hundredth of a bushel.
- Dividing a load is refused only if someone chose cash and there's no cash price, or someone has
  already sold more than their share.
- A portion goes only on an eligible contract of its own seller's, at that contract's price, and
  never overfills it. So a landlord's share never fills the tenant's contract.
- Contracts are filled earliest deadline first, and in a tie the one that was entered first. None of
  a seller's unsold corn goes to cash or storage while an eligible contract has room.
- What no contract takes is stored or sold at the cash price, as its seller chose. So the scale
  never sells the corn of a seller who chose storage and has no contract.
- A portion that's sold earns its bushels times its price less the load's discount, to the nearest
  cent. The discount takes at most the whole price, so nobody pays to deliver corn.
- The line that's made for one of a load's portions has just that portion's seller, destination,
  bushels, price, discount and amount.
- A correction's further lines bring each seller to just the dollars of the corrected portions, and
  to just their bushels on each contract, in cash and in storage.

**Proved of a sale out of storage:**
- It takes just the bushels that were asked for, oldest first, from loads that were delivered by its
  day, and no more from a load than is stored there. Taking them is refused exactly when those loads
  have too little.
- All that's taken is sold for that seller, less its own load's discount. It fills their eligible
  contracts at their prices, earliest deadline first, and overfills none. The rest gets the cash
  price. Selling it is refused only if there's no cash price.
- A load's charge is the bushels taken, times its rate, times the days beyond the free ones, to the
  nearest cent. It's left out exactly when there's nothing to pay, and never pays the seller.
- A sale's lines for one load name that sale and load. Their bushels add up to zero, and their
  dollars to the proceeds less the charge. Only those totals are proved. Each line's seller,
  contract and price, and voiding a sale, are checked by the database, as below.

**Where those proofs stop.** They're of the calculations alone. They assume that a farm's shares add
up to 100, and that no seller, contract or load is listed twice. They don't show that a calculation
is given the right things: the gross weight less the tare, the day's tables, price and rate, the
shares and choices, the contracts and their room, a load's earlier lines, and what's stored or sold.
Nor do they show that its answer is saved. Nothing is proved of settlements' totals or rows,
balances, waiting loads or the shortfall report. All of that is checked or tested, as below.

**Proved of who may do what:**
- A seller's contracts, lines, sales and settlements are passed through a filter with that seller's
  own id. That the filter works, and what else a seller can see or learn, are only tested.
- A correction takes the step that gives its load the current contracts, or the one for the current
  tables and prices, only if a manager asked for that one. It reads tables and prices only from
  their history. That it finds the right ones there, and that nothing else changes which contracts
  or postings a load sees, are only tested.

**Checked by the database at each commit:**
- A load's lines add up to its bushels, and each seller's to their percentage, within a hundredth.
  A farm's shares add up to 100, and can't be changed. No two live loads have one ticket.
- A line's contract is its seller's, no contract is overfilled, and the amount of a line that isn't
  a charge follows from its bushels, price and discount.
- A load's own new line passes over no eligible contract that has room, unless it's for stored corn
  that has all been sold. It's within its contract's period or follows its seller's choice, is at
  the contract's price or the day's cash price, and carries its load's discount. Or else it reverses
  a whole line of the load's own. The cash price and the contracts are as its load sees them, with
  today's room.
- A sale's new lines are held to the same order, periods, prices and discount, by the sale's day and
  the contracts as they stand. They take its bushels from loads that were delivered by then, and
  each load's charge follows its rate. A void sale's lines are each reversed once.
- No line leaves a seller with less than nothing stored in a load, and a load with sold bushels
  keeps its day and discount. This point and the two before it are checked once, when the write is
  made, and rely on serializable transactions, which are all that the server uses.
- A settlement's amount, sold bushels, stored bushels and charges are the sums of its lines. No
  settlement or line can be deleted. A settlement can't be changed, and nor can a line's load, sale,
  seller, contract, bushels or money, or its settlement once it has one. A sale changes only by
  being voided.
- The tickets and readings that are kept with a settlement can't be changed or deleted.

**Checked on each request:** a caller who's let in as staff or as a manager has that role, and a
token that the API issued is still its account's when the request's transaction begins.

**Only tested:**
- Finding the day's tables, saving a load's grade and its sellers' choices, and who gets an odd
  hundredth of a bushel. test/season.py takes 1,600 random steps on both the built server and a
  plain model, with several farms, sales, corrections, voids, amendments, settlements and postings.
- Mending a ticket, listing and removing postings, and filtering lines. The season compares each.
- Finding what's stored in each load and what's been sold from it, and which corrections get
  `stored_corn_sold`. The season compares those too.
- That a load sees contracts, tables and prices as of the right moment, which loads are waiting, and
  who reads each correction. The same season compares all three with the model.
- That a settlement's rows add up to its totals, with one for each of its loads, in order and with
  the readings that it was made from. The season compares every settlement's, and reads them again
  after later corrections.
- That a load or a sale needs no cash price if contracts take all that would be sold, and that a
  correction leaves a right portion alone and posts its reversals first.
- Who may see and do what. src/main.tests tries each route as the wrong caller. src/access.tests
  changes one seller's terms, choice and money, and checks that no reply to another seller changes.
  It keeps the number of earlier rows the same, since ids give that away (see NOTES.md).
- Balances, the shortfall report, and behavior under races, retries and crashes. test/harvest.py
  runs races and the largest inputs through two copies of the built server, including a sale and a
  settlement of 1,000 loads.
- That a failure of the database isn't answered as a refusal. test/outage.py cuts the connection at
  each round trip of one request to every route. A canceled statement is only tried on a sale.
