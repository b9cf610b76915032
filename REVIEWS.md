# Reviews

## 2027-01-08, at 38c0b9c
**No bug was found in the program.** Two sentences in the documents were broken (see the end).

### What was tried
All of it was on one copy of the server, on Postgres. Upgrading an older database wasn't tried.
- Odd input: misspelled, null and repeated fields, NULs, too many decimal places, years 0 and 9999,
  and bad pages and filters. Each was either refused with a 4xx or read correctly.
- Strangers, one idempotency key from several accounts, a request held open while its token was
  revoked, and a seller's 101st write.
- 40 random seasons of 500 steps, half with six callers at once, and some with loads of a few
  pounds. Every load and settlement added up, no settlement changed, and nobody read another's.
- Killing the server while four scales wrote, and then retrying all 400 loads. Each was there once.
- The shortfall report by hand, with contracts due yesterday, today, soon and in 9999.
- 30,000 loads on 3,000 contracts, where waiting loads took 1.3 s to list. One seller's 10,000
  loads took 12 s to sell and 5 s to settle.

### For the owner to decide
Each of these is as NOTES.md says, but could hurt someone. The tables are README.md's, cash is $4,
and a truck holds 1,000 bushels before shrink.
1. **One seller's sale can keep their partner's corn off a contract.** Ann rents from Bo, who gets
   40% and stores it. Two trucks come at 18 moisture, and the first fills her contract for 558 at
   $5. Void that one, sell 10 of Bo's bushels, and mend that day's discount from 20 to 15 cents.
   The second load is listed as waiting, but correcting it with just a reason gets 409
   `stored_corn_sold`. Ann is $558 short until Bo's sale is voided, or the old tables are put back.
2. **A correction that changes nothing can take back money that's been settled.** A truck comes
   before its day's price is posted, and is settled for $4,000 at the last one. Post $3.80 for that
   day, and correct the damage from 0 to 1, which costs nothing. The next settlement is for -$200.
   The day's other loads keep $4.
3. **A seller can read a stranger's scale ticket.** Record a truck on Ann's farm, move it to Bo's,
   correct it to October 9, 70,000 gross and 19 moisture, and then settle with Ann. Her row shows
   those three, though she gets 404 for the load and can't read that correction. It shows none of
   Bo's money. This is NOTES.md's second open question.
4. **A corrected reading may never reach a settlement.** Settle a truck, and then correct it from
   October 5 to 6, and from 15 moisture to 14. Its row keeps the old two, although the ticket asked
   for them "just as the load shows them". No line is added, so no later settlement has a row for
   it. This is NOTES.md's first open question.

### Limits that were seen, far beyond a real elevator's pace
Each 503 was the server library holding off a caller, and recorded nothing.
- While other sellers' loads came in at two a second, settling 3,000 loads (18,000 lines) got 503
  after 15 s, and so did selling 10,000, after 30 s. At one a second, 45,000 lines were settled.
- Six callers who never paused, on four sellers, got 14 503s in 10,000 requests.
- Each correction of a load with 101 sellers and 303 contracts is slower than the last: 1.3 s for
  the first, and 17 s for the 30th. With 11 sellers and 11 contracts, the sixth took 0.05 s.

### Broken sentences
- NOTES.md has a line that begins " a bill, and isn't carried into the next". Commit 1473395 lost
  its first words, "- A negative settlement is", so it now reads as part of the rule before it.
- README.md's "Only tested" lost "- That a load or a sale needs no" before "cash price", in 38c0b9c.
  This review puts that one back.
