# Notes

## Open questions
None.

## Rules that must always hold
1. No grain is lost or made up. A load's lines, with those of its sales, add up to its payable
   bushels exactly.
2. When a load is recorded or corrected, it fills each seller's contracts earliest deadline first,
   and none of it is stored or sold for cash while an eligible contract has room. Its sold bushels
   stay as they are.
3. A landlord's share never fills the tenant's contract, or anyone's but the landlord's own.
4. No contract takes more bushels than it's for.
5. A settlement never changes, nor do its tickets. A settled load is corrected only by further
   settlement lines.
6. Nobody is paid twice. No two live loads have one ticket, and each line is in at most one
   settlement.
7. A seller sees no other seller's contracts or money.
8. A token that's been revoked or replaced lets no request in, even one that had begun to arrive.
9. A load is listed as waiting exactly when some of its corn has passed over an eligible contract
   that now has room. Sold bushels don't count.
10. A seller reads a correction only if they shared in the load just before or just after it.
11. Unless a manager asks for it, in a correction or by a sale, no contract entered after a load,
    and no later change to a contract's price or dates, alters where that load goes or what it
    earns.
12. No seller sells more out of a load than they have stored in it.
13. Stored corn fills only its own seller's contracts, earliest deadline first, and none goes for
    cash while an eligible one has room.
14. Nothing but voiding a sale changes what it took, earned or was charged.
15. A refused request records nothing.
16. Each of a settlement's four totals is exactly the sum of its rows.
17. A load has exactly one row in a settlement if it has a line in it, and otherwise none.
18. Unless a manager asks for it, in a correction or by a sale, nothing that's posted or removed
    after a load was recorded alters its bushels or what it earns.
19. A failure of the database is never answered as a refusal of the request.

## Other rules
- "Adjusted weight" is payable bushels. A bushel is 56 pounds, and a load is rounded once, to a
  hundredth of a bushel, before it's divided.
- A contract is eligible for its own seller's corn if its delivery period includes the load's day.
  A late load fills a contract only if the manager extends it first, or afterward corrects the load
  with `use_current_contracts`, or sells it out of storage.
- Stored corn earns and costs nothing until it's sold, and no route withdraws it. Sold bushels are
  those that a sale has taken, unless it's void.
- A sale takes what's stored now, even if it's dated earlier. If there's both too little corn and no
  cash price, it gets `not_enough_stored`.
- A sale goes by the rate that's on record, when it's made, for each load's delivery day. So a rate
  that's posted late or removed changes what later sales of stored corn are charged, but never an
  earlier sale.
- A charge is worked out and rounded for each load of a sale. Its reversal shows the same `per_day`
  and `days`, with a positive amount.
- Voiding a sale is final, and moves no load. The sale keeps its `bushels`, and its `amount` becomes
  0. The corn that it puts back, or the room that it frees, can leave a load waiting.
- Corn that's past the last row of either table is refused, as is a load dated after today.
- Damage shrinks the weight that's left after moisture. Their discounts are added together, and take
  at most the whole price.
- Bushels and each line's dollars are rounded to the nearest hundredth, with halves away from zero.
- An odd hundredth of a bushel goes to the share that rounding cost the most, and in a tie to the
  seller who was added first.
- Of two contracts with one deadline, the one that was entered first is filled first.
- A seller's excess is stored unless they choose cash. A load that needs a cash price is refused if
  none was posted on or before its day.
- A farm's shares never change, and the tenant always has one. For a new lease, add a farm and
  retire the old one. A correction may still name a retired farm.
- Amending a contract, or replacing a day's tables, price or rate, changes no load or sale that's
  been recorded. A contract can't be cut below what's been delivered on it.
- A correction applies the load afresh, by the tables and cash prices that it sees. If those have
  none for its day, it gets `no_tables` or `no_cash_price`, even if some have been posted since.
- A correction keeps each seller's choice of cash or storage from when the load came in, even on
  another farm. A seller who was added since gets their present one.
- A correction sees the contracts that there were when the load was recorded, with the prices and
  periods that they had then, even if it changes the day or the farm. Only room is today's: a
  contract's present bushels, less what other loads and all sales have on it.
- A manager's `use_current_contracts` moves that moment up to their correction, even one that adds
  no line, but not one that's refused.
- If the current tables would change the discount of a load with sold bushels, a correction with
  `use_current_postings` gets `stored_corn_sold`.
- A correction reverses each changed portion whole and posts it again, whether or not it's settled.
  A seller's sold bushels stay in their storage portion, since the sale's own line takes them out.
- A load with sold bushels can move to a farm where each seller still has what they've sold.
- Correcting or voiding one load never moves another. Room that it frees goes to the next load
  that's recorded or corrected, so a waiting load has no hold on it.
- A load waits only for room that no load has taken, itself included. Raising a contract's bushels
  makes such room too. A settled load can be waiting, and a void one can't.
- A load from before the upgrade can be on a contract whose period had been moved off its day. It's
  waiting only if an eligible contract with room comes before that one. Any correction that keeps
  its day takes it off that one, whether or not it's listed.
- Voiding a load is final, and frees its ticket. Tickets are compared without regard to case.
- A correction has an `earlier_ticket` only if it changed the ticket. A change of case counts.
- A settlement's rows keep the tickets, days, readings and order that they had when it was made. A
  later correction shows in the next settlement that has a line for that load, if there is one.
- A seller's row shows a ticket and readings that were corrected after the load left their farm, if
  that was before they were settled. They still can't read that correction.
- A negative settlement is a bill, and isn't carried into the next. A manager who wants it netted
  waits to settle. The service moves no money, and deducts no checkoff, and no fee but storage.
- A contract is likely to finish short if bushels would remain at its deadline were its seller to
  deliver, from tomorrow, their daily average of the last 7 days. Someone who began hauling today is
  credited with a seventh of their pace.
- The shortfall report includes overdue contracts, and leaves out those that haven't opened, however
  large they are. Neither kind uses up stored bushels in `short_after_storage`.
- A seller sees the weights of each load from a farm that they share in, but only their own lines.
  Their settlements also show those of a load that's been moved off their farm. They can read
  reasons, by rule 10, so staff shouldn't put one seller's prices in one.
- Operators can read every seller's contracts, lines, sales and settlements. They can change any
  seller's choice of cash or storage, and date a load on any earlier day that has tables.
- Ids count up across all sellers. So a gap in a seller's own shows how many records were added for
  others, and can show that a partner has just filled a contract. It shows no terms or dollars.
- A retried write whose first reply was very large, like the void of a sale of 1,000 loads or a
  settlement of over about 4,000, gets 409 `already_done` in place of that reply.
- A seller's account gets 100 writes an hour from each copy of the server.
- The limits are 1,000,000 pounds on the scale, 100,000,000 bushels in a contract, $1,000 a bushel,
  100 landlords on a farm and 64 KiB in a request.
