# Notes

## Rules that must always hold
1. No grain is lost or made up. A load's lines, with those of its sales, add up to its payable
   bushels exactly.
2. Corn fills only its own seller's contracts, so a landlord's share never fills the tenant's.
   Whenever a load is recorded or corrected, or stored corn is sold, they're filled earliest
   deadline first, and nothing is stored or sold for cash while an eligible one has room.
3. No contract takes more bushels than it's for.
4. Unless a manager asks for it, in a correction or by a sale, a load's bushels, where they go and
   what they earn aren't altered by a later contract, a later change to a contract's price or
   dates, or anything that's posted or removed later.
5. A load is listed as waiting exactly when some of its corn has passed over an eligible contract
   that now has room. Sold bushels don't count.
6. No seller sells more out of a load than they have stored in it.
7. Nothing but voiding a sale changes what it took, earned or was charged. So a correction leaves a
   load's sold bushels as they are, and rule 2 is for the rest.
8. A settlement never changes, nor do its rows. A settled load is corrected only by further
   settlement lines.
9. A settlement has exactly one row for each load that has a line in it, and no other. Each of its
   four totals is exactly the sum of those rows.
10. Nobody is paid twice. No two live loads have one ticket, and each line is in at most one
    settlement.
11. A seller sees no other seller's contracts or money, and reads a correction only if they shared
    in the load just before or just after it.
12. A token that's been revoked or replaced lets no request in, even one that had begun to arrive.
13. A refused request records nothing.
14. A failure of the database is never answered as a refusal of the request.

## Other rules

### Grading and dividing a load
- "Adjusted weight" is payable bushels. A load is rounded once, before it's divided.
- Bushels and each line's dollars are rounded with halves away from zero.
- An odd hundredth of a bushel goes to the share that rounding cost the most, and in a tie to the
  seller who was added first.
- A load or a sale is refused if it's dated after today, or if it needs a cash price and none was
  posted on or before its day.
- A seller's excess is stored unless they choose cash.
- The tenant always has a share of a farm. For a new lease, add a farm and retire the old one. A
  correction may still name a retired farm.

### Contracts and waiting loads
- A late load fills a contract only if the manager extends it first, or afterward corrects the load
  with `use_current_contracts`, or sells it out of storage.
- A contract can't be cut below what's been delivered on it.
- Room that a correction or a void frees goes to the next load that's recorded or corrected, so a
  waiting load has no hold on it.
- A load waits only for room that no load has taken, itself included. Raising a contract's bushels
  makes such room too. A settled load can be waiting, and a void one can't.

### Correcting and voiding a load
- What a correction sees doesn't depend on whether it changes the day or the farm:
  - It sees the contracts, with their prices and periods, and the tables and cash prices, as they
    were when the load was recorded. If those have nothing for its day, it gets `no_tables` or
    `no_cash_price`, even if some have been posted since.
  - `use_current_contracts` and `use_current_postings` each move their own moment up to that
    correction, even one that adds no line, but not one that's refused.
  - Only room is today's: a contract's present bushels, less what other loads and all sales have
    on it.
  - Each seller's choice of cash or storage is the one from when the load came in. A seller who was
    added since gets their present one.
- A correction reverses each changed portion whole and adds it again, whether or not it's settled.
  A seller's sold bushels stay in their storage portion, since the sale's own line takes them out.
- A correction or a void gets 409 `stored_corn_sold` if it would leave a seller less of the load
  than they've sold, or change the day or the discount of a load with sold bushels, even by
  `use_current_postings`. Such a load can move to a farm where each still has what they've sold.
- Tickets are compared without regard to case. A correction can change one even if the load has sold
  bushels, which frees the old number, or gets 409 `duplicate_ticket` if another live load has it.
- A correction's record has an `earlier_ticket` only if it changed the ticket. A change of case
  counts.
- Voiding a load is final, and frees its ticket.

### Storage
- Stored corn earns and costs nothing until it's sold, and no route withdraws it. Sold bushels are
  those that a sale has taken, unless it's void.
- A sale takes what's stored now, even if it's dated earlier. If there's too little, it gets 409
  `not_enough_stored`, even if there's also no cash price.
- A rate that's posted late or removed changes what later sales are charged for corn that's already
  stored. A load is kept for nothing if there's no rate for its day.
- A charge can exceed the proceeds. Its reversal shows the same `per_day` and `days`, with a
  positive amount.
- Voiding a sale is final, and moves no load. The sale keeps its `bushels`, and its `amount` becomes
  0. The corn that it puts back, or the room that it frees, can leave a load waiting.

### Settlements
- A settlement's rows go by delivery day and then in recorded order, and aren't paged. A load has
  its row even if its lines come to nothing.
- A corrected ticket, day or reading shows in the next settlement that has a line for that load, if
  there is one.
- A negative settlement is a bill, and isn't carried into the next. A manager who wants it netted
  waits to settle. The service moves no money, and deducts no checkoff, and no fee but storage.

### The shortfall report
- A contract is likely to finish short if bushels would remain at its deadline were its seller to
  deliver, from tomorrow, their daily average of the last 7 days. Someone who began hauling today is
  credited with a seventh of their pace.
- The report includes overdue contracts, and leaves out those that haven't opened, however large
  they are. Neither kind uses up stored bushels in `short_after_storage`.

### Who sees what
- A seller sees the weights of each load from a farm that they share in, but only their own lines.
  They can read reasons, by rule 11, so staff shouldn't put one seller's prices in one.
- Whoever may read a settlement reads all of its rows, even for a load that's been moved off their
  farm. That row shows a ticket and readings that were corrected after the move, if that was before
  they were settled. They still can't read that correction.
- Operators can read every seller's contracts, lines, sales and settlements. They can change any
  seller's choice of cash or storage, and date a load on any earlier day that has tables.
- Ids count up across all sellers. So a gap in a seller's own shows how many records were added for
  others, and can show that a partner has just filled a contract. It shows no terms or dollars.

### Limits
- The limits are 1,000,000 pounds on the scale, 100,000,000 bushels in a contract, $1,000 a bushel,
  100 landlords on a farm and 64 KiB in a request. A storage rate's `per_day` is 0 to 1 dollar a
  bushel, and its `free_days` is 0 to 365.
- A retried write whose first reply was very large, like the void of a sale of 1,000 loads or a
  settlement of over about 4,000, gets 409 `already_done` in place of that reply.
