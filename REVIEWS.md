# Reviews
Each review tells of the program as it was then. The first one's bug, and cases 1, 5, 8, 12 and 13, have since been settled, as README.md and NOTES.md say. The owner has left the other cases as they are.

## 2027-01-09, at 5a5383d
One bug was found. The program wasn't changed.

### Bug: with a carried surplus, prepaid gas that the seller failed to deliver isn't refunded
Run `tmp/main terms.json deliveries.csv --prices prices.csv --on 2028-01-01` on these files:

```text
terms.json
{"start": "2025-01-01", "minimums": [10000, 10000, 10000], "daily_maximum": 40000,
 "prepaid_years": 1, "surplus_years": 2, "surplus_cap": 5000, "refund_undelivered": true}

deliveries.csv
date,requested,delivered
2025-06-01,20000,20000
2026-06-01,3000,3000
2027-06-01,7000,500

prices.csv
first_day,price
2025-01-01,30
```

Year 3 starts with 2,000 prepaid units and a surplus of 5,000, and both expire with it. With `--on 2027-01-01`, the report gives an obligation of 5,000, says that 7,000 saves the prepaid gas, and says to take at most 7,000. The buyer requests those 7,000, and the seller delivers 500.

**The right answer** for year 3 is a refund of 45,000.00, a bill of -45,000.00, and nothing lost. The buyer asked for all of its prepaid gas, and 1,500 units expired only because the seller didn't deliver them. That's the very loss that the ticket "Refund prepaid gas that the seller failed to deliver" was filed about, and it says that such gas is refunded "unit for unit".

**The program** gives a refund of 0.00, a bill of 0.00 and 45,000.00 lost, in the command and the library. The last table does the same while the year is open. With nothing delivered, 60,000.00 is lost. A buyer with the same prepaid gas and no surplus, who requests the 12,000 that it then needs and gets 500, is refunded 45,000.00.

The program does follow the words of README.md and NOTES.md, that only failure beyond the year's minimum earns a refund. But that's a departure from the ticket which the owner hasn't agreed to, and its reason, that a unit counts once, doesn't cover this case. Of the 6,500 failed units, 5,000 bring the obligation to 0. The other 1,500 gain the buyer nothing: they're shown as excused, and 1,500 of the surplus expires unused in their place.

### For the owner to decide
Each of these follows README.md or NOTES.md, but could cost a user money. Unless it says otherwise, a case has 2,000 units prepaid at 30 that expire this year, a minimum of 0, and `refund_undelivered`.

1. **The report doesn't say that a request would earn a refund.** If the seller announces an outage for the whole year, the report says "out of reach by 2,000", and every row loses 60,000.00. One request for 2,000 gets all of that refunded, but nothing mentions requests, since they can't lower an obligation of 0. Should the report say so?
2. **A failure that's made good is still refunded.** Request 1,000 on June 1, and get them on June 2. They're recovered, and another 1,000, never requested, are refunded at 30,000.00. Does the ticket's "delivered all that it owed" mean on each day, as now, or over the year?
3. **An outage can earn a refund of gas that was never requested.** With a minimum of 36,500 and the seller out all year, one request for 20,000 gets 60,000.00 refunded, though the buyer didn't even ask for the minimum. The other days' shares count as failures on top of it.
4. **A request for a coming day is refunded as a failure.** A row for the year's last day, with 2,000 requested and 0 delivered, closes the year and refunds 60,000.00 unless `--on` is given. Nothing warns that the day hasn't come.
5. **The open question of NOTES.md.** With a minimum of 10,000, a request for 10,000 and a delivery of 9,000, nothing is refunded and 60,000.00 is lost. The ticket's words give a refund of 30,000.00.
6. **A surplus can be lost within "take at most".** With a minimum of 36,500, no prepaid gas, an expiring surplus of 5,000 and the seller out for July, the report says to take at most 28,400. Taking just that, and requesting 5,000 on July 1, loses 4,900 of the surplus.
7. **"Even at full intake, 2,000 of the prepaid gas will expire" can understate the loss.** With a last year's minimum of 36,500, nothing taken and room for only 6,200 more, 32,300 expire. The sentence leaves out the year's own shortfall, and only the last table, which needs prices, shows the whole loss.

### What else was tried, with no bug found
- 3,000 random contracts, compared with a separate model written for this review: the closed years' quantities and accounts, and each row of the last table, in the text and the JSON. They had leap-day starts, overlapping outages, unsorted rows, and the largest quantities and prices. Switching `refund_undelivered` never changed the open year's quantities, advice or choice of rows.
- Odd CSV and JSON: byte-order marks, CR and CRLF, stray quotes, commas in numbers, short rows, repeated headers, columns and keys, and numbers at and past their limits. Each was read rightly or refused. A file that's cut inside its last number is read as the smaller number, which the program can't tell.
- Files given twice, swapped or reached through a link, the report fed back in as terms, a full disk, negative bills, and reports for 0000-01-01 and 9999-12-31.
- The library from another project, with records out of order, and prices replaced and then refused.
- Long contracts with all their gas prepaid. One of 1,000 years takes 0.1 s, and one of 9,999 years takes 9 s from its middle.

## 2027-01-09, second review, at 9d92c74
No new bug was found, and the program wasn't changed. The bug above is still there: its input still gives no refund, and 45,000.00 lost.

### For the owner to decide
These are in addition to the seven above. Each follows README.md or NOTES.md, but could cost a user money. Cases 9 to 12 have a start of 2025-01-01, a daily maximum of 150, `prepaid_years` of 2 and a price of 30.

8. **A delivery far above the daily maximum is counted with no warning.** In example/deliveries.csv, mistype December 1, 2026's delivery of 1,270 as 12,700. That's ten times the request, and the daily maximum is 1,700. The pace that saves the expiring gas falls from 1,635 to 1,490, and its row shows nothing lost. Keeping to it really loses 397,937.74. Should the report warn of such a day?
9. **"Prepaid left" includes gas that's certain to be lost.** With minimums of 36,500, 36,500 and 54,750, take 80 a day in year 1. Year 2's "meet the minimum" row shows 0.00 lost and 219,000.00 left, at the same bill as the row that saves it. Year 3 has no room, so all of it is then lost. Only the other row's label hints at that.
10. **Nothing says that prepaid gas depends on a later year running at its limit.** With three minimums of 36,500, take 50 a day in year 1. Year 2's only goal is "meet the minimum", at 100 a day, though the 18,250 prepaid units are then saved only by taking the daily maximum on every day of year 3. Ten days' outage at the buyer's end in that year loses 45,000.00. Should the report say how much it leaves to later years?
11. **A deliveries file that stops early gives an old report that looks sound.** With a minimum of 36,500, and 100 a day recorded up to June 30, the report is for July 1 whenever it's run. It says "184 days left" and 100 a day, with no warning but the date in its heading. With `--on 2025-10-01`, it warns of 92 missing days, and the minimum is out of reach by 4,600.
12. **An outage that the deliveries contradict still excuses gas.** With a minimum of 36,500, request and get 90 on every day, and list the seller as out for July with a capacity of 0. Though gas flowed on all 31 days, 310 units are excused with no warning, and the bill is 9,300.00 lower than without the outage. So an outage that was called off, and left in the file, understates the bill. Adding a corrected row doesn't help either, since the lowest capacity holds.
13. **A price in scientific notation is refused unless its exponent is negative.** `3.125E-01` and `300e-1` are read rightly, but `3.125E+01` is refused as not "a number with at most 4 decimal places", though NOTES.md says that a price is judged by its value. This one costs no money, since the file is refused.

### What else was tried, with no bug found
The first review compared the closed years and the money with a model, so this one looked at the advice, the options and saved reports.
- The advice as it's printed, on 2,000 random contracts. Each "each day", "take at most", "even at full intake" and paragraph on requests was read from the text, carried out as new deliveries, and checked against the command's report at the contract's end. So were one unit less than each goal, and one more than each "take at most". A report from midway through each plan agreed with it, and the last table always had just the rows that README.md says.
- Single cells and terms: `1.000`, `1e3`, `0x10`, blanks, full-width digits, dates with times or in other orders, unknown parties, and `null` or text for a term. Each was read rightly or refused.
- Options that are empty, repeated, shortened or given first, `-` for a file, slow and named pipes, a folder, and a closed output.
- The library from another project. 2,880 reports came back unchanged from JSON, including bills between -1.00 and 0 and amounts at the largest quantity and price. Changing a copy of a contract left the original alone.
- A contract of 50 years with a price for each day and 36,524 outages, half of them open-ended, takes 0.2 s.
