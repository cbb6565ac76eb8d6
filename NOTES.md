# Notes

## Open questions about the spec
None.

## Rules that must always hold
1. Gas that the seller failed to deliver is never my shortfall.
2. I recover prepaid gas only after this year's minimum is met.
3. Each unit counts once. A unit that I took meets the minimum, recovers prepaid gas or earns a surplus, and a unit of the minimum is excused, covered by a surplus, taken or short. A unit that the seller failed to deliver never gains me both a lower obligation and a refund.
4. No right vanishes or appears. All that I prepaid or carried is used, expired or still mine.
5. A right lasts exactly as long as the contract says, and the oldest is used first.
6. If I take the daily intake that the report gives, I save what it says I'll save. If that can't be done, it tells me.
7. If I request all that I may and get all that can flow, my obligation falls by just what the report said, and no other requests lower it more.
8. If I stay within the "take at most" for the surplus that later years have no room for, and those years use all they can, I lose no more of my surplus than I have to. One unit more loses more. Keeping to any goal's "each day" stays within it.
9. I never pay twice for a unit: it's bought, or it's recovered and costs only its top-up.
10. Every cent that I paid for a shortfall is recovered, refunded, lost or left.
11. If I keep to a row of the last table, and no price, outage or past record changes, the year closes with just that row's figures.
12. `refund_undelivered` never refunds gas in a year when the seller delivered all that it owed.
13. Turning `refund_undelivered` on never raises a bill, and changes no figure but the refund, the bill and what's lost.
14. A failed unit gains me one thing at most. With `refund_undelivered`, no earlier prepaid gas is lost in a year when one gained me nothing.
15. I'm warned just when a counted delivery is more than could flow.

## Other rules
- The seller's outage excuses, without a request, the part of that day's even share of the minimum that it couldn't have supplied. An outage at the buyer's end excuses nothing. Enter force majeure as the seller's outage.
- A carried surplus helps to recover prepaid gas, since recovery starts above the minimum that it lowered. It's spent only as far as it prevents a shortfall or recovers prepaid gas, so an old surplus never turns into a fresh one.
- Gas above a minimum that the seller's failures lowered is a surplus, once all prepaid gas is recovered.
- Rights expire when the contract ends, with no refund but those that `refund_undelivered` and `refund_percent` give, and the seller's failure doesn't extend one. To give a recovery period, add years whose minimum is 0.
- The seller fails to deliver whatever part of a valid request it leaves unfilled. A request is valid up to the daily maximum, or the buyer's own capacity during its outage, and counts in full even during the seller's announced outage. Each such unit takes one off that year's minimum, down to 0, and none carries into the next year.
- All delivered gas counts as taken, even above the request, the daily maximum or an outage's capacity. The report warns of the last two, in closed years too.
- Every row is a day that has happened. A request for a coming day, entered with 0 delivered, counts as the seller's failure, unless `--on` leaves it out.
- A day with no row has no request and no delivery, and the report warns of how many there are.
- Where outages overlap, the lowest capacity holds. The seller's outage excuses its share even if the buyer is down too.
- A delivery outside the contract is refused, and so is an outage wholly outside it.
- A minimum that the daily maximum can't supply in its year is refused. So is a contract with no years, or one that doesn't end before 9999-12-31.
- A contract that starts on February 29 has its anniversary on the 28th in other years.
- A report leaves out deliveries dated that day or later, but uses every outage that it's given.
- A report dated before the contract starts gives the first day's figures, so its "days left" are the first year's.
- Announced outages lower the obligation and the targets at once. Prepaid gas shows as recovered only on the strength of days that have passed.
- "Take at most" ignores requests that the seller can't fill. Those lower the minimum, which leaves less room for a surplus, so making them can lose surplus even within "take at most".
- Targets, "take at most" and the rows of the last table, but for "and request all that you may", suppose that the buyer requests only what can flow, and gets it. The prepaid gas that "later years have no room for" supposes that those years take all that can flow. The surplus that they have no room for supposes that they take little enough to use all they can.
- The prepaid gas that "will expire even at full intake" is only what's held now. A shortfall still to come isn't in it, even in the last year, when that expires at once.
- The open year's surplus is shown as it was carried in, since how much is spent or earned is settled when the year closes.

## Rules about money
- A price holds from its first day until the next price. Every row counts, whatever the report's date, and may lie outside the contract. Two for one day are refused even if they agree, and so are prices with none in force when the contract starts.
- A price is judged by its value, so `30.00000` and `3e1` are 30, and `30.00001` is refused. So is `1e7`, as out of range. A price with both faults is refused for its decimals.
- Recovered gas is the first gas taken, in date order, above the year's final obligation, which counts all usable surplus, spent or not. It draws on the oldest prepaid gas first.
- Recovered gas is free. With `top_up`, each unit costs its day's price less the price paid for it, or 0 if that's negative. All other gas is bought at its day's price.
- The price paid for a shortfall is the average over all of its year's days, rounded to four decimals.
- Each year's prepaid gas is worth its remaining quantity at that price, rounded to the cent. Recovery and expiry each count as the fall in that worth, and recovery comes first. A surplus is given no worth.
- With `refund_undelivered`, each unit that the seller failed to deliver in a year, beyond its minimum less the surplus that expires as it closes, refunds one unit of the earlier years' gas that expires then. That surplus is what was carried in and can't be used in a later year, spent or not, and it counts only up to the cap and up to the minimum. So a unit that's shown as excused may be refunded, but only where surplus that expired unused would have covered it. Recovery comes first, and then the oldest gas is refunded first. The refund is the whole fall in that gas's worth. Failure that's left over earns nothing, then or later.
- The seller's failure is counted day by day, so extra gas on another day doesn't cancel it.
- When the contract ends, `refund_percent` of the worth of earlier years' gas that remains after that refund is refunded, even if its own term ends then too. The two refunds show as one sum, and refunded gas still shows as expired. A year's own shortfall earns neither in that year. All else that expires is lost.
- The bill is gas bought, plus top-up, plus shortfall, less refund. It may be negative.
- Gas bought, top-up and refund are each rounded to the cent once a year. Halves round up.
- The last table has a row for taking nothing more, and one for each goal that the report shows. Goals that are out of reach give way to a row for taking all that can flow. That's followed by one for also making the largest valid request each day, just if the seller can supply less than that request on some day that's left. A row stays even if its figures repeat another's.
- A row is the open year's account alone, so its "prepaid left" includes gas that later years have no room for.
