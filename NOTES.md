# Notes

## Open questions about the spec
1. **Should "take at most" allow for requests during the seller's outages?** It doesn't, as the ticket's JSON case shows: it supposes that I ask only for what can flow. But requests lower the minimum, which leaves less room for a surplus. Say that I'm 355 behind, the seller is down for the last 10 days, and later years have no room for 1,825 of my surplus. I'm told that requests lower the obligation by 500, and to take at most 355 more. If I request all that I may, I take nothing and have no shortfall, but lose 145 of the surplus. Requests that lowered it by just 355 would lose none. The alternative is to say so in the report.

## Rules that must always hold
1. Gas that the seller failed to deliver is never my shortfall.
2. I recover prepaid gas only after this year's minimum is met.
3. Each unit counts once. A unit that I took meets the minimum, recovers prepaid gas or earns a surplus, and a unit of the minimum is excused, covered by a surplus, taken or short.
4. No right vanishes or appears. All that I prepaid or carried is used, expired or still mine.
5. A right lasts exactly as long as the contract says, and the oldest is used first.
6. If I take the daily intake that the report gives, I save what it says I'll save. If that can't be done, it tells me.
7. If I request all that I may and get all that can flow, my obligation falls by just what the report said, and no other requests lower it more.
8. If I stay within the "take at most" for the surplus that later years have no room for, and those years use all they can, I lose no more of my surplus than I have to. One unit more loses more. Keeping to any goal's "each day" stays within it.

## Other rules
- The seller's outage excuses, without a request, the part of that day's even share of the minimum that it couldn't have supplied. An outage at the buyer's end excuses nothing. Enter force majeure as the seller's outage.
- A carried surplus helps to recover prepaid gas, since recovery starts above the minimum that it lowered. It's spent only as far as it prevents a shortfall or recovers prepaid gas, so an old surplus never turns into a fresh one.
- Gas above a minimum that the seller's failures lowered is a surplus, once all prepaid gas is recovered.
- Rights expire when the contract ends, with no refund, and the seller's failure doesn't extend one. To give a recovery period, add years whose minimum is 0.
- The seller fails to deliver whatever part of a valid request it leaves unfilled. A request is valid up to the daily maximum, or the buyer's own capacity during its outage, and counts in full even during the seller's announced outage. Each such unit takes one off that year's minimum, down to 0, and none carries into the next year.
- All delivered gas counts as taken, even above the request, the daily maximum or an outage's capacity.
- Every row is a day that has happened. A request for a coming day, entered with 0 delivered, counts as the seller's failure, unless `--on` leaves it out.
- A day with no row has no request and no delivery, and the report warns of how many there are.
- Where outages overlap, the lowest capacity holds. The seller's outage excuses its share even if the buyer is down too.
- A delivery outside the contract is refused, and so is an outage wholly outside it.
- A minimum that the daily maximum can't supply in its year is refused. So is a contract with no years, or one that doesn't end before 9999-12-31.
- A contract that starts on February 29 has its anniversary on the 28th in other years.
- A report leaves out deliveries dated that day or later, but uses every outage that it's given.
- A report dated before the contract starts gives the first day's figures, so its "days left" are the first year's.
- Announced outages lower the obligation and the targets at once. Prepaid gas shows as recovered only on the strength of days that have passed.
- Targets and "take at most" suppose that the buyer requests only what can flow, and gets it. The prepaid gas that "later years have no room for" supposes that those years take all that can flow. The surplus that they have no room for supposes that they take little enough to use all they can.
- The prepaid gas that "will expire even at full intake" is only what's held now. A shortfall still to come isn't in it, even in the last year, when that expires at once.
- The open year's surplus is shown as it was carried in, since how much is spent or earned is settled when the year closes.
