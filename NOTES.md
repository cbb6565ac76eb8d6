# Notes

## Open questions about the spec
Real contracts differ on each of these, and SPEC.md is silent. The answer given is what the program does.

1. **What does an outage excuse if nothing was requested?** The part of that day's even share of the year's minimum that the seller couldn't have supplied. So a buyer needn't request gas that it knows can't come, and a whole year's outage excuses exactly the whole minimum. An outage at the buyer's end excuses nothing. Enter force majeure as the seller's outage.
2. **Does a carried surplus help to recover prepaid gas?** Yes. It lowers the minimum, and recovery starts above the lowered minimum. But it's spent only as far as it prevents a shortfall or recovers prepaid gas, so an old surplus never turns into a fresh one.
3. **Is gas above a minimum that the seller's failures lowered a surplus?** Yes, once all prepaid gas is recovered.
4. **What becomes of rights when the contract ends?** They expire, with no refund. To give a recovery period, add years whose minimum is 0.

## Rules that must always hold
1. Gas that the seller failed to deliver is never my shortfall.
2. I recover prepaid gas only after this year's minimum is met.
3. Each unit counts once. A unit that I took meets the minimum, recovers prepaid gas or earns a surplus, and a unit of the minimum is excused, covered by a surplus, taken or short.
4. No right vanishes or appears. All that I prepaid or carried is used, expired or still mine.
5. A right lasts exactly as long as the contract says, and the oldest is used first.
6. If I take the daily intake that the report gives, I save what it says I'll save. If that can't be done, it tells me.

## Other rules
- The seller fails to deliver whatever part of a valid request it leaves unfilled. A request is valid up to the daily maximum, or the buyer's own capacity during its outage. Each such unit takes one off that year's minimum, down to 0, and none carries into the next year.
- All delivered gas counts as taken, even above the request, the daily maximum or an outage's capacity.
- A day with no row has no request and no delivery, and the report warns of how many there are.
- Where outages overlap, the lowest capacity holds. The seller's outage excuses its share even if the buyer is down too.
- A delivery outside the contract is refused, and so is an outage wholly outside it.
- A minimum that the daily maximum can't supply in its year is refused. So is a contract with no years, or one that doesn't end before 9999-12-31.
- A contract that starts on February 29 has its anniversary on the 28th in other years.
- A report leaves out deliveries dated that day or later, but uses every outage that it's given.
- Announced outages lower the obligation and the targets at once. Prepaid gas shows as recovered only on the strength of days that have passed.
- Targets suppose that the buyer requests only what can flow, and gets it. "What later years have no room for" supposes that those years take all that can flow.
- The open year's surplus is shown as it was carried in, since how much is spent or earned is settled when the year closes.
