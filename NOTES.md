# Notes

## Rules that must always hold
1. Gas that the seller failed to deliver is never my shortfall.
2. I recover prepaid gas only after this year's minimum is met.
3. Each unit counts once. A unit that I took meets the minimum, recovers prepaid gas or earns a surplus, and a unit of the minimum is excused, covered by a surplus, taken or short.
4. No right vanishes or appears. All that I prepaid or carried is used, expired or still mine.
5. A right lasts exactly as long as the contract says, and the oldest is used first.
6. If I take the daily intake that the report gives, I save what it says I'll save. If that can't be done, it tells me.
7. If I request all that I may and get all that can flow, my obligation falls by just what the report said, and no other requests lower it more.
8. If I stay within the "take at most" for the surplus that later years have no room for, and those years use all they can, I lose no more of my surplus than I have to. One unit more loses more. Keeping to any goal's "each day" stays within it.
9. I never pay twice for a unit: it's bought, or it's recovered and costs only its top-up.
10. Every cent that I paid for a shortfall is recovered, refunded, lost or left.
11. If I keep to a row of the last table, and no price, outage or past record changes, the year closes with just that row's figures.
12. `refund_undelivered` never refunds gas in a year when the seller delivered all that it owed.
13. Turning `refund_undelivered` on never raises a bill, and changes no figure but the refund, the bill and what's lost.
14. A unit that the seller failed to deliver gains me one thing at most: less shortfall, more recovered gas, more surplus carried on, or a refund. So it never gains me both a lower obligation and a refund. With `refund_undelivered`, no earlier prepaid gas is lost in a year when one gained me nothing.
15. I'm warned just when a counted delivery is more than could flow.

## Other rules

### Terms and records
- A minimum that the daily maximum can't supply in its year is refused. So is a contract with no years, or one that doesn't end before 9999-12-31.
- A contract that starts on February 29 has its anniversary on the 28th in other years.
- A delivery outside the contract is refused, and so is an outage that's wholly outside it or ends before it starts.
- Every row is a day that has happened, and all its gas counts as taken, even above the request. A request for a coming day, entered with 0 delivered, counts as the seller's failure, unless `--on` leaves it out.
- Where outages overlap, the lowest capacity holds.

### The seller's failures
- The seller fails to deliver whatever part of a valid request it leaves unfilled. A request counts up to the largest valid one, even during the seller's announced outage.
- The seller's outage is also a failure, with no request, for the part of that day's even share of the minimum that it couldn't have supplied, even if the buyer is down too. An outage at the buyer's end excuses nothing. Enter force majeure as the seller's outage.
- Failure is counted day by day, so extra gas on another day doesn't cancel it. Each failed unit takes one off that year's minimum, down to 0. None carries into the next year or extends a right.

### Rights
- A carried surplus helps to recover prepaid gas, since recovery starts above the minimum that it lowered. It's spent only as far as it prevents a shortfall or recovers prepaid gas, so an old surplus never turns into a fresh one.
- Gas above a minimum that the seller's failures lowered is a surplus, once all prepaid gas is recovered.
- Rights expire when the contract ends. To give a recovery period, add years whose minimum is 0.

### The report
- A report leaves out deliveries dated that day or later, but uses every outage and price that it's given. One dated before the contract starts gives the first day's figures, so its "days left" are the first year's.
- Announced outages lower the obligation and the goals at once. Prepaid gas shows as recovered only on the strength of days that have passed.
- The open year's surplus is shown as it was carried in, since how much is spent or earned is settled when the year closes.
- The prepaid gas that "later years have no room for", or that "will expire even at full intake", supposes that those years take all that can flow. It's only what's held now. A shortfall still to come isn't in it, even in the last year, when that expires at once.
- The surplus that "later years have no room for" is what would expire, this year or later, if this year used none and each later year used all it could. A year can use up to the cap, and up to its minimum less the seller's announced outages. It's reported only if it's more than expires this year.
- A delivery's excess is how far it's above the lowest of its day's limits, in a closed year or the open one. The warning gives the earliest day with the largest excess.
- A row of the last table is the open year's account alone, so its "prepaid left" includes gas that later years have no room for. It's shown even if its figures repeat another's.

### Prices and bills
- A price may lie outside the contract. Two for one day are refused even if they agree.
- A price is judged by its value, so `30.00000` and `3e1` are 30, and `30.00001` is refused. So is `1e7`, as out of range. A price with both faults is refused for its decimals.
- Recovered gas is the first gas taken, in date order, above the year's final obligation, which counts all usable surplus, spent or not. A unit's top-up is its day's price less the price paid for it, or 0 if that's negative. All other gas is bought at its day's price.
- The price paid for a shortfall is the average over all of its year's days, rounded to four decimals.
- Each year's prepaid gas is worth its remaining quantity at that price, rounded to the cent. Recovery and expiry each count as the fall in that worth, and recovery comes first. A surplus is given no worth.
- The bill is gas bought, plus top-up, plus shortfall, less refund. It may be negative.
- Gas bought, top-up and refund are each rounded to the cent once a year. Halves round up.

### Refunds
- With `refund_undelivered`, each unit that the seller failed to deliver in a year, beyond its minimum less the surplus that expires as it closes, refunds one unit of the earlier years' gas that expires then. The oldest gas is refunded first, for the whole fall in its worth. Failure that's left over earns nothing, then or later.
- That surplus is what was carried in and can't be used in a later year, spent or not, and it counts only up to the cap and up to the minimum. So a unit that's shown as excused may be refunded, but only where surplus that expired unused would have covered it.
- When the contract ends, `refund_percent` of the worth of earlier years' gas that remains after that refund is refunded, even if its own term ends then too.
- The two refunds show as one sum, and refunded gas still shows as expired. A year's own shortfall earns neither in that year. All else that expires is lost.
