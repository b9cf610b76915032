# Notes

## Open questions
- **Is a load waiting if it's on a contract that's no longer eligible for it?** That only happens if
  the contract's period was moved off the load's day before the upgrade. Deadlines still decide:
  it's listed if an eligible contract with room comes before the one that it's on. Any
  correction that keeps its day takes it off that one, whether or not it's listed.

## Rules that must always hold
1. No grain is lost or made up. A load's portions add up to its payable bushels exactly.
2. When a load is recorded or corrected, it fills each seller's contracts earliest deadline first,
   and none of it is stored or sold for cash while an eligible contract has room.
3. A landlord's share never fills the tenant's contract, or anyone's but the landlord's own.
4. No contract takes more bushels than it's for.
5. A settlement never changes. A settled load is corrected only by further settlement lines.
6. Nobody is paid twice. A ticket is recorded once, and each line is in at most one settlement.
7. A seller sees no other seller's contracts or money.
8. A token that's been revoked or replaced lets no request in, even one that had begun to arrive.
9. A load is listed as waiting exactly when some of its corn has passed over an eligible contract
   that now has room.
10. A seller reads a correction only if they shared in the load just before or just after it.
11. Unless a manager asks for it, no contract entered after a load, and no later change to a
    contract's price or dates, alters where that load goes or what it earns.

## Other rules
- "Adjusted weight" is payable bushels. A bushel is 56 pounds, and a load is rounded once, to a
  hundredth of a bushel, before it's divided.
- A contract is eligible for its own seller's corn if its delivery period includes the load's day.
  A late load fills a contract only if the manager extends it first, or afterward corrects the load
  with `use_current_contracts`.
- Stored corn is counted for each seller, and earns and costs nothing here, not even its load's
  discount. No route sells or withdraws it.
- Corn that's past the last row of either table is refused, as is a load dated after today.
- Damage shrinks the weight that's left after moisture. Their discounts are added together, and take
  at most the whole price.
- Bushels and each line's dollars are rounded to the nearest hundredth, with halves away from zero.
- An odd hundredth of a bushel goes to the share that rounding cost the most, and in a tie to the
  seller who was added first.
- Of two contracts with one deadline, the one that was entered first is filled first.
- A seller's excess is stored unless they choose cash. A load that needs a cash price is refused if
  none was posted on or before its day.
- A farm's shares never change, and the tenant always has one. For a new lease, add a farm and
  retire the old one. A correction may still name a retired farm.
- Amending a contract, or replacing a day's tables or price, changes no load that's been recorded.
  A contract can't be cut below what's been delivered on it.
- A correction applies the load afresh, by the tables and cash price that are now on record for its
  day. It keeps each seller's choice of cash or storage from when the load came in, even on another
  farm. A seller who was added since gets their present one.
- A correction sees the contracts that there were when the load was recorded, with the prices and
  periods that they had then, even if it changes the day or the farm. Only room is today's: a
  contract's present bushels, less what other loads have on it.
- A manager's `use_current_contracts` moves that moment up to their correction, even one that adds
  no line, but not one that's refused.
- A correction reverses each changed portion whole and posts it again, whether or not it's settled.
- Correcting or voiding one load never moves another. Room that it frees goes to the next load
  that's recorded or corrected, so a waiting load has no hold on it.
- A load waits only for room that no load has taken, itself included. Raising a contract's bushels
  makes such room too. A settled load can be waiting, and a void one can't.
- Voiding a load is final, and frees its ticket. Tickets are compared without regard to case.
- A negative settlement is a bill, and isn't carried into the next. A manager who wants it netted
  waits to settle. The service moves no money, and deducts no fees or checkoff.
- A contract is likely to finish short if bushels would remain at its deadline were its seller to
  deliver, from tomorrow, their daily average of the last 7 days. Someone who began hauling today is
  credited with a seventh of their pace.
- The shortfall report includes overdue contracts, and leaves out those that haven't opened, however
  large they are.
- A seller sees the weights of each load from a farm that they share in, but only their own lines.
  They can read reasons, by rule 10, so staff shouldn't put one seller's prices in one.
- Operators can read every seller's contracts, lines and settlements. They can change any seller's
  choice of cash or storage, and date a load on any earlier day that has tables.
- Ids count up across all sellers. So a gap in a seller's own shows how many records were added for
  others, and can show that a partner has just filled a contract. It shows no terms or dollars.
- A seller's account gets 100 writes an hour from each copy of the server.
- The limits are 1,000,000 pounds on the scale, 100,000,000 bushels in a contract, $1,000 a bushel,
  100 landlords on a farm and 64 KiB in a request.
