# Notes

## Open questions
SPEC.md doesn't settle these. Each has the answer that the service gives today.

- **Is "adjusted weight" the same as "payable bushels"?** It's taken to be. A bushel is 56 pounds,
  and a load is rounded once, to a hundredth of a bushel, before it's divided.
- **Which contracts are eligible?** The seller's own that aren't full, and whose delivery period
  includes the day of the load. A late load fills a contract only if the manager extends it.
- **What becomes of stored corn?** It's counted for each seller, and earns and costs nothing here,
  not even its load's discount. There's no way yet to sell it, withdraw it or put it on a contract.
- **What does "likely to finish short" mean?** That bushels would remain at the deadline if, from
  tomorrow, the seller delivered their daily average of the last 7 days. Crop size isn't known.
  Someone who began hauling today is credited with a seventh of their pace, and a contract that
  opens tomorrow isn't reported, however large it is.
- **Should correcting one load move others?** It doesn't. Room that it frees on a contract goes to
  the next load, or to an earlier one if that's corrected too. So voiding a load that was keyed
  twice can leave the earliest contract overdue, while the next truck stays on a later contract or
  sold for cash. Correcting that truck, with just a reason, moves it. Doing so unasked would reopen
  its sales.
- **Should a correction use contracts as they are now, or as they were at the scale?** As they are
  now, even if the new reading changes no bushels. So a contract that was entered since, for a
  period that includes the load's day, takes corn that had been stored or sold. And if a contract's
  period was moved past that day, the load comes off it, and loses its price.
- **How much may an operator decide?** They can change any seller's choice of cash or storage, and
  date a load on any earlier day that has tables, which picks its price and contracts.
- **May a settlement be negative?** Yes, after a correction. The seller then owes that amount, and
  it isn't carried into the next one. The service moves no money, and deducts no fees or checkoff.
- **May a seller learn how many records others have?** They can, since ids count up across all
  sellers. A gap in a seller's own ids shows how many contracts, lines or settlements were added for
  others, and so how many lines a partner's share of a load made. Two lines mean that the partner
  has just filled a contract. It shows no terms or dollars.
- **May a correction's reason be private?** It isn't. Everyone with a share in the load's farm can
  read it, so staff shouldn't put one seller's prices in it. If a load is moved, the new farm's
  sellers can read all of its reasons, and the old farm's see only their reversed lines, and not
  why.

## Rules that must always hold
1. No grain is lost or made up. A load's portions add up to its payable bushels exactly.
2. When a load is recorded or corrected, it fills each seller's contracts earliest deadline first,
   and none of it is stored or sold for cash while an eligible contract has room.
3. A landlord's share never fills the tenant's contract, or anyone's but the landlord's own.
4. No contract takes more bushels than it's for.
5. A settlement never changes. A settled load is corrected only by further settlement lines.
6. Nobody is paid twice. A ticket is recorded once, and each line is in at most one settlement.
7. A seller sees no other seller's contracts or money.
8. A token that's been revoked or replaced lets no request in, even one that had begun to arrive.

## Other rules
- Corn that's past the last row of either table is refused, as is a load dated after today.
- Damage shrinks the weight that's left after moisture. Their discounts are added together, and take
  at most the whole price.
- Bushels and each line's dollars are rounded to the nearest hundredth, with halves away from zero.
- An odd hundredth of a bushel goes to the share that rounding cost the most, and in a tie to the
  seller who was added first.
- Of two contracts with one deadline, the one that was entered first is filled first.
- A seller's excess is stored unless they choose cash. A load that needs a cash price is refused if
  none was posted on or before its day.
- A farm's shares never change, and the tenant always has one. For a new lease, add a farm and
  retire the old one. A correction may still name a retired farm.
- Amending a contract, or replacing a day's tables or price, changes no load that's been recorded.
  A contract can't be cut below what's been delivered on it.
- A correction applies the load afresh, by the tables, cash price and contracts that are now on
  record for its day, even a contract entered since. It keeps each seller's choice of cash or
  storage from when the load came in, even on another farm. A seller who was added since gets their
  present one.
- A correction reverses each changed portion whole and posts it again, whether or not it's settled.
- Voiding a load is final, and frees its ticket. Tickets are compared without regard to case.
- The shortfall report includes overdue contracts, and leaves out those that haven't opened.
- A seller sees the weights and corrections of each load from a farm that they share in, but only
  their own lines. Operators can read every seller's contracts, lines and settlements.
- The limits are 1,000,000 pounds on the scale, 100,000,000 bushels in a contract, $1,000 a bushel,
  100 landlords on a farm and 64 KiB in a request.
