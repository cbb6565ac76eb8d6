# Gas Paid For Ahead

A library, with a small command, that replays deliveries under a take-or-pay gas contract. It keeps two balances by year: **prepaid gas**, which was paid for but not taken and can be recovered later, and **surplus**, which was bought above the minimum and lowers a later one. It reports the current obligation, the rights about to expire, and the daily intake that saves them. Given prices, it also shows each year's bill and what the prepaid gas is worth.

## The command

    stet build
    tmp/main example/terms.json example/deliveries.csv --outages example/outages.csv

```text
Position on the morning of 2027-01-08

Year              Minimum  Excused  Surplus used    Taken  Shortfall
1, to 2026-03-31  365,000   10,700             0  319,300     35,000

Year  Prepaid  recovered  expired    left  Surplus  used  expired  left
1      35,000          0        0  35,000        0     0        0     0

Year 2 ends on 2027-03-31, with 83 days left.

Contract minimum          365,000
  less undelivered gas        770
  less announced outages    2,400
  less carried surplus          0
Obligation                361,830
Taken so far              266,130
  of which prepaid              0

Rights held          Quantity    Last day
Prepaid from year 1    35,000  2027-03-31

To                                      Still to take                           Each day
meet the minimum                               95,700  1,192 (1,191 on the last 72 days)
and save the 35,000 expiring this year        130,700  1,635 (1,634 on the last 69 days)
```

The report is for the morning after the latest delivery, or for the one that `--on 2026-10-01` names. `--json` prints it for programs. "Each day" means that much, or all that can flow on a day when an outage allows less. It drops by one unit on the year's last days (`slower_days` in the JSON), so that it adds up to "still to take". The report also says when later years have no room to recover prepaid gas, and when taking more would waste an expiring surplus.

If a day before the report's has a delivery above the daily maximum, or above either party's capacity in an outage, a warning follows the heading and any warning of missing days:

```text
Warning: 31 days have a delivery above the daily maximum or an outage's capacity, by up to 90 on 2025-07-01.
```

A day's excess is its delivery less the lowest of those limits, and the date is the earliest with the largest excess. Look there for a typing mistake, or an outage that was called off. Overruns do happen, so the gas still counts, and the exit code is still 0. A mistake within the limits isn't noticed. The library's report and the JSON have this as `excess_deliveries`, with `days`, `largest` and `date`, and the JSON leaves it out if there's no such day.

When a goal is out of reach, the report says how far the obligation would fall if you made the largest valid request on each day that's left, since what the seller can't fill is excused. It leaves that out if it's 0. The JSON always has it, as `lowered_by_requests`.

The report ends with the surplus that later years have no room for (`surplus_without_room`), if that's more than expires this year. It's what would expire, this year or later, if this year used none and each later year used all it could: up to the cap, and up to its minimum less the seller's announced outages. With it come the part that this year can still use, and the most that you can take and still use that part.

Quantities are whole numbers of any one unit, such as MWh, up to 10^12 a day.

| In the terms | Meaning |
|-|-|
| `start` | The first day. Each contract year begins on its anniversary |
| `minimums` | What's paid for in each year, taken or not. There's one for every year of the contract |
| `daily_maximum` | The most that the seller has to deliver in a day |
| `prepaid_years`, `surplus_years` | How many later years each kind of right can be used in |
| `surplus_cap` | Optional: the most that a surplus may take off one year's minimum |
| `top_up` | Whether recovered gas costs its day's price less the price paid for it, if that's more than 0. By default it's free |
| `refund_percent` | How much of the worth of earlier years' prepaid gas is refunded when the contract ends, from 0 (the default) to 100. It applies to what remains after `refund_undelivered` |
| `refund_undelivered` | Whether gas that the seller failed to deliver in a year earns a full refund, unit for unit, of earlier years' prepaid gas that expires as that year closes. Only the failure beyond the year's minimum, less the surplus that expires as that year closes, earns a refund. That surplus counts up to the cap, and up to the minimum. Failure that spares a longer-lived surplus earns no refund. It's `false` by default, and does nothing without prices |

Deliveries are CSV with the columns `date,requested,delivered`, at most one row a day, in any order. Outages are CSV with `first_day,last_day,party,capacity`, where the party is `seller` or `buyer`, and the capacity is what it can still handle in a day. They may be in the future. If they're in several files, give `--outages` for each.

The exit code is 1 for invalid data, 2 for a wrong option or an unreadable file, and 3 for lost output. [NOTES.md](NOTES.md) has the choices made where contracts differ, so compare them with yours.

## Bills
`--prices example/prices.csv` reads CSV with the columns `first_day,price`, in any order. A price is for one unit, from 0 to 1,000,000 with at most four decimals, and holds until the next. It's judged by its value, so `3.125E+01` is 31.25. One has to be in force when the contract starts. The report then ends with:

```text
Year     Gas bought  Top-up     Shortfall  Refund           Bill
1     11,344,490.00    0.00  1,218,532.00    0.00  12,563,022.00

Year  Price paid       Prepaid  recovered  refunded  lost          left
1        34.8152  1,218,532.00       0.00      0.00  0.00  1,218,532.00

If you                                           Bill  Prepaid lost  Prepaid left
take nothing more                       13,369,477.74  1,218,532.00  3,580,443.24
meet the minimum                        13,784,509.50  1,218,532.00          0.00
and save the 35,000 expiring this year  13,784,509.50          0.00          0.00
```

The first two tables are for the closed years. The refund is the sum of both kinds, and refunded gas still shows as expired among the quantities. The last table gives the open year's whole account if you take nothing more, and if you keep to each goal's "each day". Goals that are out of reach give way to the row "take all that can flow". Those rows suppose that you ask only for what can flow, and get it. [NOTES.md](NOTES.md) says how each figure is worked out and rounded.

"Take all that can flow" is followed by "and request all that you may" if, on some day that's left, the seller can supply less than your largest valid request. It's the year's account if you make that request on each day that's left, and get all that can flow. It's shown with `refund_undelivered` or without.

The JSON then ends with `money`, which has an account for each of the `closed_years` and for each of the `plans`: `nothing_more`, `meet_minimum`, `save_expiring`, `save_all`, `full_intake` and `full_requests`, as the table has them. Amounts and the price paid are strings, such as `"1218532.00"`, so that no reader rounds them.

## The library
In your own Stet project, run `stet add DIR trader/gas_ahead`, where DIR is this folder and `trader` is any scope, and write `import trader/gas_ahead`. [gas_ahead.stet](gas_ahead.stet) lists its types.

Make a `Contract.new(terms)`, give it deliveries with `record` and outages with `add_outage`, and ask for `Report.of(contract, today)`. [example/demo.stet](example/demo.stet) does that in a few lines. If you also give the contract prices with `set_prices`, the report has `money`. An `Amount` prints with its two decimals, and `i128(amount)` is its cents. Only src/main.stet reads or prints anything.

## What's proved, and what's tested
The proofs run from `Contract.new`, `record`, `add_outage` and `set_prices` to the value that `Report.of` returns. They cover every call that returns. Below, "just if" and "just when" mean both ways: then, and only then. A "row" is a row of the last table under Bills.

**The contract**
- Its years run from anniversary to anniversary, and each minimum is split evenly among its days. Terms, deliveries and outages are refused just when NOTES.md says, or when a day is recorded twice or an outage ends before it starts. Each delivery and outage goes on its own dates, and changes no other day.
- Prices are refused just when two are for one day, or none is in force at the start. Each day gets the latest price that has begun.
- The report closes the years that ended before its day, and counts the earlier days that have no record.

**The fifteen rules of NOTES.md**
1. A closed year's shortfall is never more than the part of its minimum that the buyer didn't validly request. Nor is it more than the gas that the seller had, and that the buyer neither asked for nor got. A year, closed or open, excuses its unfilled requests and the shares that the seller's outages blocked, each unit once and up to its minimum. It excuses nothing else. Each day is judged by itself, so gas that comes on another day doesn't cancel a failure.
2. A year, closed or open, recovers just what it took above its lowered minimum, while it has prepaid gas. A surplus lowers the minimum no further than its cap. Outages still to come lower the obligation, but recover nothing.
3. In a closed year, each unit taken and each unit of the minimum counts toward exactly one purpose. In the open year, the obligation and the three things that lower it add up to the minimum. No failed unit both lowers the obligation and earns a refund.
4. Every unit that was prepaid or carried is used, expired or still held, and the rights that are listed add up to what's held.
5. The oldest right is used first. Each expires when the terms say for its kind, or with the contract, and is listed with that last day.
6. A later report bears out today's advice ([src/proved.stet](src/proved.stet)):
   - Each goal is met just if its "still to take" is taken. Keeping to "each day" takes exactly that much, and no plan with a lower peak meets the goal. No intake meets a goal that's "out of reach".
   - The usable part of an expiring surplus is all used just if the buyer stays within "take at most". Keeping to any goal's "each day" stays within it. No more than that part can be used.
   - Of the prepaid gas that's held now, full intake loses just what the report says will expire, and a lower intake loses no less.
7. If the buyer makes the largest valid request on each day that's left, and gets all that can flow, the year closes with its obligation lowered by just `lowered_by_requests`. No other requests lower it more, so long as the seller delivers what can flow of them.
8. The surplus that later years have no room for is what would expire if this year used none, and it's given just if that's more than expires this year. Of the surplus that's held now:
   - The part that can't be used is lost whatever is taken. If the buyer stays within "take at most", and later years use all they can, no more is lost.
   - Each unit beyond "take at most" loses one more, until the usable part is gone. Keeping to any goal's "each day" stays within it.
   - If the report warns of no surplus at all, and later years use all they can, none is lost.
9. In each closed year and each row, the recovered units are the first ones taken above the year's final obligation, and they use up the oldest prepaid gas first. Each costs nothing, or with `top_up` any rise in price since it was prepaid. Every other unit is bought once, at its day's price. The price paid, the shortfall, the prepaid gas's worth, the refund and the bill are as NOTES.md says, with its rounding.
10. The cents paid for shortfalls add up to those recovered, refunded, lost and left, in the closed years and under each row. None of those is negative, and nothing is left once the contract has ended. A closed year shows money as recovered only if gas was recovered, as refunded or lost only if gas expired, and as left only if gas is left.
11. Each row can be kept to, in its requests and its deliveries. If it is, a later report closes the year with just that row's account.
12. If the seller delivered all that it owed on each day of a closed year, `refund_undelivered` doesn't change that year's account. Nor does it change a row, if the seller has failed on no day so far, and no announced outage blocks a day's share of the minimum or a request that the row makes. A failure that's made good on a later day can still earn a refund.
13. In each closed year and each row, turning `refund_undelivered` on never raises the bill. The bill and what's lost fall by just what the refund rises, and the rest of the account stays the same. So do the closed years' quantities.
14. Set a closed year beside the same year with the same gas taken, and no failure. Each failed unit gains at most one unit of one thing: less shortfall, more recovered gas, more surplus carried on, or a refund. With `refund_undelivered`, if any of the earlier years' gas expires unrefunded, then every failed unit gained one of those. By rule 11, that goes for each row too.
15. The report has `excess_deliveries` just if a day before its own has a delivery above the lowest of that day's limits. It counts those days, and gives the largest excess with its earliest date.

**Where the proofs stop**
- Rules 6 to 8 and 11 suppose that past records don't change, and that no new outage comes. Rule 11 also supposes that no price changes. For prepaid gas that expires after the open year, rule 6 supposes that each later year takes all that can flow.
- Rules 6 and 8 suppose that the buyer asks only for what can flow, and gets it, and so does each row but "and request all that you may". A request that the seller doesn't fill changes the outcome: it can meet a goal that's "out of reach", waste a surplus within "take at most", or earn a refund that those rows don't show.
- Rule 14 counts a surplus that's carried on as a gain, even if a later year lets it expire. So with a longer-lived surplus, you can request all that the report says and still lose prepaid gas.
- For the rows, rules 12 and 13 suppose that the open year's quantities and advice are the same with the term as without.
- The proofs don't show that a call returns. Overflow and indexes are checked at run time. Tests try odd terms, dates and prices, and a script runs the longest contract with the most prepaid gas, and with the most surplus, each with and without prices at the top of their range.

**Only tested**
- Reading the files and options, choosing the report's day when `--on` is left out, and printing the report as text or JSON, which includes when the paragraph on requests is shown. Tests print a report and its amounts with no two figures alike, one runs random contracts through the command, and one reads random spellings of a price.
- Which rows the last table has. It's proved only that an open year has at least one. A test on random contracts checks that no requests lose less prepaid gas than the last row shows.
- That `refund_undelivered` changes none of the open year's quantities or advice. A test compares whole reports on random contracts, with the term and without.
- Which days get the odd units of a minimum that doesn't divide evenly, and which reason a refusal gives.

Random contracts are also compared with a model that follows and prices each unit, and each pace, each row of the last table, the largest requests and the "take at most" for later years' room are played out in that model.

The claims are at the top of `Report.of` and of the functions that it calls. Their terms are defined in src/spec/, and in the `spec fn`s beside the code.
