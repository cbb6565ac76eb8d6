# Gas Paid For Ahead

A library, with a small command, that replays deliveries under a take-or-pay gas contract. It keeps two balances by year: **prepaid gas**, which was paid for but not taken and can be recovered later, and **surplus**, which was bought above the minimum and lowers a later one. It reports the current obligation, the rights about to expire, and the daily intake that saves them.

## The command

    stet build
    tmp/main example/terms.json example/deliveries.csv --outages example/outages.csv

```text
Position on the morning of 2027-01-08

Year              Minimum  Excused  Surplus used    Taken  Shortfall
1, to 2026-03-31  365,000   10,700             0  319,300     35,000

Year  Prepaid  recovered  expired    left  Surplus  used  expired  left
1      35,000          0        0  35,000        0     0        0     0

Year 2 ends on 2027-03-31, with 83 days left.

Contract minimum          365,000
  less undelivered gas        770
  less announced outages    2,400
  less carried surplus          0
Obligation                361,830
Taken so far              266,130
  of which prepaid              0

Rights held          Quantity    Last day
Prepaid from year 1    35,000  2027-03-31

To                                      Still to take  Each day
meet the minimum                               95,700     1,192
and save the 35,000 expiring this year        130,700     1,635
```

The report is for the morning after the latest delivery, or for the one that `--on 2026-10-01` names. `--json` prints it for programs. "Each day" means that much, or all that can flow on a day when an outage allows less. The report also says when later years have no room to recover prepaid gas, and when taking more would waste an expiring surplus.

Quantities are whole numbers of any one unit, such as MWh, up to 10^12 a day.

| In the terms | Meaning |
|-|-|
| `start` | The first day. Each contract year begins on its anniversary |
| `minimums` | What's paid for in each year, taken or not. There's one for every year of the contract |
| `daily_maximum` | The most that the seller has to deliver in a day |
| `prepaid_years`, `surplus_years` | How many later years each kind of right can be used in |
| `surplus_cap` | Optional: the most that a surplus may take off one year's minimum |

Deliveries are CSV with the columns `date,requested,delivered`, at most one row a day, in any order. Outages are CSV with `first_day,last_day,party,capacity`, where the party is `seller` or `buyer`, and the capacity is what it can still handle in a day. They may be in the future.

The exit code is 1 for invalid data, 2 for a wrong option or an unreadable file, and 3 for lost output. [NOTES.md](NOTES.md) has the choices made where contracts differ, so compare them with yours.

## The library
Make a `Contract.new(terms)`, give it deliveries with `record` and outages with `add_outage`, and ask for `Report.of(contract, today)`. [example/demo.stet](example/demo.stet) does that in a few lines. Only src/main.stet reads or prints anything.

## What's proved, and what's tested
Proved, for every call that returns:
- A closed year's shortfall is never more than the part of its minimum that the buyer didn't validly request, whatever the seller delivered. Nor is it more than the gas that the seller had and the buyer passed up. A year excuses no more than its unfilled requests and the shares that the seller's outages blocked. A day excuses no more than its delivery fell short of its request or its share, whichever is more.
- A year that recovers prepaid gas has no shortfall, and recovers only what it took above its lowered minimum.
- Each unit taken, and each unit of a minimum, counts toward exactly one purpose.
- Every unit that was prepaid or carried is used, expired or still held. The oldest is used first, and none expires early or outlives its term.
- Given the open year's totals and the amount of prepaid gas to recover, "still to take" is the least that meets the minimum and recovers it. The daily pace delivers that much, and one unit less a day doesn't. "Out of reach" is said only when the remaining days can't carry it.
- A year that meets its minimum and recovers what's expiring loses no prepaid gas.

Only tested:
- Putting deliveries and outages on the right days, the years' dates, and passing the terms on to the balances.
- Gathering the open year's totals and rights, and the forecast of what later years have room for. Random contracts are compared with a model that follows each unit, and each pace is played out in that model.
- Reading the files and printing the report.

Overflow is checked at run time, and a script runs the longest contract at the largest quantities.
