# Gas Paid For Ahead

Under a take-or-pay contract, you pay for a minimum amount of gas each year, whether you take it or not. This program replays your deliveries and tells you what you still owe, which of your rights are about to expire, and how much to take each day to save them. If you give it prices, it also shows each year's bill. It's a library, with a small command that drives it.

You can hold two kinds of right. **Prepaid gas** is gas that you paid for but didn't take, and you can recover it in a later year once that year's minimum is met. A **surplus** is gas that you bought above the minimum, and it lowers a later minimum. Contracts differ in their details, so compare yours with the rules in [NOTES.md](NOTES.md).

## Run it
Build the command, and run it on the example contract:

    stet build
    tmp/main example/terms.json example/deliveries.csv --outages example/outages.csv

```text
Position on the morning of 2027-01-08

Year              Minimum  Excused  Surplus used    Taken  Shortfall
1, to 2026-03-31  365,000   10,700             0  319,300     35,000

Year  Prepaid  recovered  expired    left  Surplus  used  expired  left
1      35,000          0        0  35,000        0     0        0     0

Year 2 ends on 2027-03-31, with 83 days left.

Contract minimum          365,000
  less undelivered gas        770
  less announced outages    2,400
  less carried surplus          0
Obligation                361,830
Taken so far              266,130
  of which prepaid              0

Rights held          Quantity    Last day
Prepaid from year 1    35,000  2027-03-31

To                                      Still to take                           Each day
meet the minimum                               95,700  1,192 (1,191 on the last 72 days)
and save the 35,000 expiring this year        130,700  1,635 (1,634 on the last 69 days)
```

Here the buyer fell 35,000 short in year 1, and loses that gas unless it's recovered by 2027-03-31. Taking 1,192 a day meets this year's minimum, and 1,635 a day saves the prepaid gas too. "Each day" means that much, or all that can flow on a day when an outage allows less. It drops by one unit on the year's last days, so that it adds up to "still to take".

The report is for the morning after the latest delivery. To choose another morning, add an option such as `--on 2026-10-01`. To print the report for another program, add `--json`. The exit code is 1 for invalid data, 2 for a wrong option or an unreadable file, and 3 for lost output.

## The input files
Quantities are whole numbers of any one unit, such as MWh, up to 10^12 a day. The folder [example](example) has a file of each kind.

The **terms** are a JSON object. The first five of these are required.

| Term | Meaning |
|-|-|
| `start` | This is the first day. Each contract year begins on its anniversary. |
| `minimums` | This lists what you pay for in each year of the contract, taken or not. |
| `daily_maximum` | The seller has to deliver no more than this in a day. |
| `prepaid_years` | Prepaid gas can be recovered in this many later years. |
| `surplus_years` | A surplus can be used in this many later years. |
| `surplus_cap` | A surplus takes no more than this off one year's minimum. By default there's no cap. |
| `top_up` | If this is `true`, recovered gas costs any rise in price since you paid for it. By default it's free. |
| `refund_percent` | The contract's end refunds this percentage of earlier years' prepaid gas, from 0 (the default) to 100. |
| `refund_undelivered` | If this is `true`, the seller's failure to deliver can earn a refund of prepaid gas that expires. By default it's `false`. |

The last three affect only the bills. [NOTES.md](NOTES.md#refunds) says just what each refund covers.

The other files are CSV with a header, and their rows may come in any order.
- **Deliveries** have the columns `date,requested,delivered`, with at most one row for a day.
- **Outages** are optional, and have the columns `first_day,last_day,party,capacity`. The party is `seller` or `buyer`, and the capacity is what it can still handle in a day. Outages may be in the future. If they're in several files, give `--outages` for each.
- **Prices** are optional, and have the columns `first_day,price`. A price is for one unit, and holds until the next. It can be from 0 to 1,000,000, with at most four decimals. One has to be in force when the contract starts.

## Bills
Add the prices to see the money:

    tmp/main example/terms.json example/deliveries.csv --outages example/outages.csv --prices example/prices.csv

The report then ends with:

```text
Year     Gas bought  Top-up     Shortfall  Refund           Bill
1     11,344,490.00    0.00  1,218,532.00    0.00  12,563,022.00

Year  Price paid       Prepaid  recovered  refunded  lost          left
1        34.8152  1,218,532.00       0.00      0.00  0.00  1,218,532.00

If you                                           Bill  Prepaid lost  Prepaid left
take nothing more                       13,369,477.74  1,218,532.00  3,580,443.24
meet the minimum                        13,784,509.50  1,218,532.00          0.00
and save the 35,000 expiring this year  13,784,509.50          0.00          0.00
```

The first two tables are for the closed years. The last gives the open year's whole account if you take nothing more, and if you keep to each goal's "each day". Goals that are out of reach give way to the row "take all that can flow". If the seller can supply less than you may request on some day that's left, the row "and request all that you may" follows it. That one supposes that you make the largest valid request each day, and get all that can flow. The largest valid request is the daily maximum, or your own capacity during an outage at your end.

## What else a report may say
- Under its heading, it warns of earlier days that have no row, which count as having no request and no delivery.
- It then warns of deliveries above the daily maximum or either party's capacity in an outage, and gives the largest excess with its date. Look there for a typing mistake, or an outage that was called off. Overruns do happen, so the gas still counts, and the exit code is still 0.
- When a goal is out of reach, it says how far the obligation would fall, if at all, were you to make the largest valid request on each day that's left. That helps because what the seller can't fill is excused.
- It adds a goal when later years have no room to recover your prepaid gas, and says how much will expire even at full intake.
- When a surplus expires this year, or later years have no room for it, it says how much of that you can still use. It also says the most that you can take without wasting that part.

## Limits to know
- The shares of the minimum that a seller's outage blocks can earn a refund of gas that you never requested.
- The report doesn't say how much of your prepaid gas depends on later years taking all that can flow.
- A deliveries file that stops early gives an old report, with no warning but its date.
- A mistyped delivery isn't noticed if it's within the day's limits.
- The goals, "take at most" and every row but "and request all that you may" suppose that you ask only for what can flow, and get it. A request that the seller doesn't fill can meet a goal that's "out of reach", waste a surplus within "take at most", or earn a refund that those rows don't show.
- Gas that the seller failed to deliver earns no refund where it spares a surplus that lasts into a later year, even if that surplus then expires. So you can request all that the report says and still lose prepaid gas.

## The library
In your own Stet project, run `stet add DIR trader/gas_ahead`, where DIR is this folder and `trader` is any scope, and write `import trader/gas_ahead`. [gas_ahead.stet](gas_ahead.stet) lists its types. The library reads and prints nothing.

Make a `Contract.new(terms)`, give it deliveries with `record` and outages with `add_outage`, and ask for `Report.of(contract, today)`. [example/demo.stet](example/demo.stet) does that in a few lines, and `stet run example/demo.stet` runs it. If you also give the contract prices with `set_prices`, the report has `money`. An `Amount` prints with its two decimals, and `i128(amount)` is its cents.

`--json` prints the same `Report`, and leaves out a field that's none. Most of its names follow the text's, but these may need explaining:
- `excess_deliveries` is the warning about deliveries, with its `days`, `largest` and `date`.
- In the `outlook`, a goal's `slower_days` are the last days, on which to take one unit less. `lowered_by_requests` is how far requests would lower the obligation, and is always there. `surplus_without_room` is the surplus that later years have no room for.
- `money` comes last, with an account for each of the `closed_years` and `plans`. The plans are the last table's rows: `nothing_more`, `meet_minimum`, `save_expiring`, `save_all`, `full_intake` and `full_requests`. Amounts and the price paid are strings, such as `"1218532.00"`, so that no reader rounds them.

## What's proved, and what's only tested
`stet prove` checks the proofs, which cover the library from the records that it's given to the report that it returns.

**It's proved** that each record goes on its own dates, that terms, records and prices are refused just when these pages say, and that each figure of the years and the bills is worked out as NOTES.md says. The fifteen rules there that must always hold are proved too, within the bounds below:
- The seller's failures are never your shortfall, no unit counts twice, and no right vanishes or outlasts its term (rules 1 to 5).
- If you follow the advice, or keep to a row of the last table, a later report bears it out (rules 6 to 8, and 11).
- You never pay twice for a unit, and every cent of prepaid gas is accounted for (rules 9 and 10).
- `refund_undelivered` never raises a bill, and a failed unit gains you one thing at most (rules 12 to 14).
- The report notes an excess just when a delivery is more than could flow (rule 15).

**The proofs suppose** some things about what comes next. Those about a later report suppose that no past record or price changes, that no new outage comes, and that the seller delivers what can flow of your requests. Rules 6 and 8 also suppose that you ask for no more than can flow, and that later years do their best to save your rights. For the last table, rules 12 and 13 suppose that `refund_undelivered` leaves the open year's quantities and advice alone.

**These things are only tested:**
- The command reads its files and options, chooses the report's day, and prints the right text or JSON. A price is read by its value, in the library too.
- The last table has the right rows, and no requests lose less prepaid gas than its last row shows.
- `refund_undelivered` changes none of the open year's quantities or advice.
- The right days get the odd units of a minimum that doesn't divide evenly, and a refusal gives the right reason.
- Every call returns. Overflow and indexes are checked at run time, and the tests try odd terms and the largest contracts.

`stet test --scripts` runs the tests. They also compare random contracts with a slow model that follows and prices each unit. To read the proofs, start at `Report.of` in [src/report.stet](src/report.stet), and then [src/proved.stet](src/proved.stet).
