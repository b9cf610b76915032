# Notes

## Open questions
SPEC.md doesn't settle these. Each has the answer that the service gives today.

- **Is "adjusted weight" the same as "payable bushels"?** It's taken to be. A bushel is 56 pounds,
  and a load is rounded once, to a hundredth of a bushel, before it's divided.
- **Which contracts are eligible?** The seller's own that aren't full, and whose delivery period
  includes the day of the load. A late load fills a contract only if the manager extends it.

## Rules that must always hold
1. No grain is lost or made up. A load's portions add up to its payable bushels exactly.
2. A seller's contracts are filled earliest deadline first, and nothing is stored or sold for cash
   while an eligible contract has room.
3. A landlord's share never fills the tenant's contract, or anyone's but the landlord's own.
4. No contract takes more bushels than it's for.
5. A settlement never changes. A settled load is corrected only by further settlement lines.
6. Nobody is paid twice. A ticket is recorded once, and each line is in at most one settlement.
7. A seller sees no other seller's contracts or money.
