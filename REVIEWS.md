# Reviews

## 2027-01-08, at 38c0b9c
**No bug was found in the program.** Two sentences in the documents were broken (see the end).

### What was tried
All of it was on one copy of the server, on Postgres. Upgrading an older database wasn't tried.
- Odd input: misspelled, null and repeated fields, NULs, too many decimal places, years 0 and 9999,
  and bad pages and filters. Each was either refused with a 4xx or read correctly.
- Strangers, one idempotency key from several accounts, a request held open while its token was
  revoked, and a seller's 101st write.
- 40 random seasons of 500 steps, half with six callers at once, and some with loads of a few
  pounds. Every load and settlement added up, no settlement changed, and nobody read another's.
- Killing the server while four scales wrote, and then retrying all 400 loads. Each was there once.
- The shortfall report by hand, with contracts due yesterday, today, soon and in 9999.
- 30,000 loads on 3,000 contracts, where waiting loads took 1.3 s to list. One seller's 10,000
  loads took 12 s to sell and 5 s to settle.

### For the owner to decide
Each of these is as NOTES.md says, but could hurt someone. The tables are README.md's, cash is $4,
and a truck holds 1,000 bushels before shrink.
1. **One seller's sale can keep their partner's corn off a contract.** Ann rents from Bo, who gets
   40% and stores it. Two trucks come at 18 moisture, and the first fills her contract for 558 at
   $5. Void that one, sell 10 of Bo's bushels, and mend that day's discount from 20 to 15 cents.
   The second load is listed as waiting, but correcting it with just a reason gets 409
   `stored_corn_sold`. Ann is $558 short until Bo's sale is voided, or the old tables are put back.
2. **A correction that changes nothing can take back money that's been settled.** A truck comes
   before its day's price is posted, and is settled for $4,000 at the last one. Post $3.80 for that
   day, and correct the damage from 0 to 1, which costs nothing. The next settlement is for -$200.
   The day's other loads keep $4.
3. **A seller can read a stranger's scale ticket.** Record a truck on Ann's farm, move it to Bo's,
   correct it to October 9, 70,000 gross and 19 moisture, and then settle with Ann. Her row shows
   those three, though she gets 404 for the load and can't read that correction. It shows none of
   Bo's money. This is NOTES.md's second open question.
4. **A corrected reading may never reach a settlement.** Settle a truck, and then correct it from
   October 5 to 6, and from 15 moisture to 14. Its row keeps the old two, although the ticket asked
   for them "just as the load shows them". No line is added, so no later settlement has a row for
   it. This is NOTES.md's first open question.

### Limits that were seen, far beyond a real elevator's pace
Each 503 was the server library holding off a caller, and recorded nothing.
- While other sellers' loads came in at two a second, settling 3,000 loads (18,000 lines) got 503
  after 15 s, and so did selling 10,000, after 30 s. At one a second, 45,000 lines were settled.
- Six callers who never paused, on four sellers, got 14 503s in 10,000 requests.
- Each correction of a load with 101 sellers and 303 contracts is slower than the last: 1.3 s for
  the first, and 17 s for the 30th. With 11 sellers and 11 contracts, the sixth took 0.05 s.

### Broken sentences
- NOTES.md has a line that begins " a bill, and isn't carried into the next". Commit 1473395 lost
  its first words, "- A negative settlement is", so it now reads as part of the rule before it.
- README.md's "Only tested" lost "- That a load or a sale needs no" before "cash price", in 38c0b9c.
  This review puts that one back.

## 2027-01-08, at 9202f04
**One bug was found.** This review looked where the one above didn't.

### Bug: when the database falters, a sale can be told that the corn isn't there
- **Input.** With README.md's tables and cash at $4, record a dry truck on 2026-10-05 for a seller
  who farms alone and chose storage, so 1,000 bushels are stored. To hold the sale partway, run
  `begin; lock storage_rate;` in psql, and leave that open. Send `POST /storage-sales` with
  `{"seller_id": 1, "bushels": 100, "sold_on": "2026-12-04"}`. Then end the server's waiting
  connection with `pg_terminate_backend`, as a restart of Postgres would. Canceling its statement,
  or just waiting 30 s, does the same.
- **The right answer** is 503, which tells the caller to try again. That's what the same steps give
  with `cash_price` locked instead. README.md keeps `not_enough_stored` for too little corn.
- **What it did.** It answered 409 `not_enough_stored`, "That seller has too little corn stored."
  The balance still showed 1,000, and the same request got 201 once the lock was gone. Nothing is
  recorded, but the refusal is false and looks final, so the manager has no reason to retry a sale
  that the farmer asked for.
- It needs no lock. It first turned up among 80 sales while connections to the database were being
  cut at random, for a seller with thousands of bushels stored. Callers racing on a healthy database
  didn't bring it on, in 1,746 sales.

### What else was tried
- Upgrading from b676b7e, 74d2307 and 85ef4d0, directly and through each in turn, in 12 random
  seasons. Every old settlement kept its totals, and got rows with the readings of its own moment.
- Upgrading four harvests (36,000 loads, 3,400 contracts, 2,200 settlements) while the old copy
  served. It took a second, and a settlement that the old copy made afterward had its row. Reports,
  lists, a sale, its void and their settlements each took about half a second at most.
- Three copies starting at once on an empty database. One load, correction, sale or settlement sent
  six times at once to two copies, under one idempotency key, was recorded once, as was a sale's
  void with no key. Also a key that was retried after a refusal, reused, or sent by a revoked token.
- Cutting about 450 connections to the database, 59 of them just after a commit, during 600 writes
  that were retried by key. Each was recorded once. Apart from the bug, the failures were 503s and
  three 500s that said "it can't be done now".
- The shortfall report against a day-by-day model, for 150 sellers with moved, void and sold loads.
  Selling all of their stored corn then left just what `short_after_storage` had said.
- `pg_dump` and a restore, time zones on either side of midnight, a table of 2,400 rows, a load that
  shrinks to nothing, and a seller's 100 writes over eight connections.

### For the owner to decide
Each of these is as README.md says, but could hurt someone. Cash is $4, and a truck is 1,000 bushels.
1. **Mending a mistyped ticket number can reprice the load, with no manager.** A correction can't
   change the ticket, so the only way is to void the load and record it again. Ticket 1010 fills a
   $5 contract, and isn't yet settled. Then a $3 contract with an earlier deadline is entered. An
   operator voids 1010 and records it as 1001. It now earns $3,000 in place of $5,000, though that
   operator gets 403 for `use_current_contracts`.
2. **A posting for the wrong day can't be listed or removed.** Post a storage rate of $0.02 for
   November 1 by mistake, and then the right one, $0.002, for October 1. The wrong one still stands
   from November 1, and `GET` doesn't say which day a rate was posted for. It can only be
   overwritten, by someone who knows its day. Tables and cash prices have the same routes.

NOTES.md's broken line about a negative settlement, from the review above, is still there.
