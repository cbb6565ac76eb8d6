// Runs the real main on a simulated machine. The tests here are about reading its files and
// options. Those in command/ are about what it reports, and use the Files that's defined here.
import random
import server/scenarios { CommandResult, run_command, write_file }
import ./model { History }
import ./morning { Morning, random_morning }

with scenarios

const delivery_header = "date,requested,delivered\n"
const outage_header = "first_day,last_day,party,capacity\n"
const price_header = "first_day,price\n"

// A contract's files. The terms are JSON, and the rest are CSV rows with no header.
pub data Files {
  terms: Text,
  deliveries: List<Text>,
  outages: List<Text> = [],
  prices: List<Text> = [],
}

fn csv_file(header: Str, rows: [Text]) -> Text { header + rows.map(row => "{row}\n").join("") }

fn Files.days_file(self) -> Text { csv_file(delivery_header, @deliveries) }

// Runs `scene` on a machine that has the files terms, days, outages and prices.
fn Files.on_a_machine(self, scene: fn()) {
  scenarios.run(main, autostart: false, () => {
    write_file("terms", @terms)
    write_file("days", @days_file())
    write_file("outages", csv_file(outage_header, @outages))
    write_file("prices", csv_file(price_header, @prices))
    scene()
  })
}

// What the command prints for these files. It's given the outages and prices if there are any.
pub fn Files.report(self, options: Str = "") -> Text {
  var arguments = "terms days {options}", output = ""
  if not @outages.is_empty() { arguments.add(" --outages outages") }
  if not @prices.is_empty() { arguments.add(" --prices prices") }
  @on_a_machine(() => {
    result = run_command(arguments)
    expect result.exit_code == 0
    output = result.stdout
  })

  output
}

pub fn Files.without_prices(self) -> Files { Files { ..self, prices: [] } }

// What the prices add to the end of the report. The rest of it has to be the same without them.
pub fn Files.added_by_prices(self, options: Str = "") -> Text {
  plain = @without_prices().report(options)
  priced = @report(options)
  shared_part = plain.trim_suffix("\n}\n")
  expect priced.starts_with(shared_part)
  priced.trim_prefix(shared_part)
}

// A sound contract, for a test to change or add one file.
const sample = Files {
  terms: `
    {"start": "2025-01-01", "minimums": [1000, 1000, 1000], "daily_maximum": 2000,
     "prepaid_years": 1, "surplus_years": 1}
    `,
  deliveries: ["2025-03-01,700,600", "2026-03-01,1100,1100"],
}

// Runs the command with one more file, named `bad`, which it has to refuse. Returns the message.
fn refusal(arguments: Str, bad: Str) -> Text {
  write_file("bad", bad)
  result = run_command(arguments)
  expect result.exit_code == 1 and result.stdout == ""
  result.stderr.trim_prefix("gas-ahead: bad: ").trim_end()
}

test "bad terms are refused" {
  sample.on_a_machine(() => {
    expect refusal("bad days", sample.terms.replace("surplus_years", "surplus_yeras"))
      == "line 2: surplus_yeras isn't allowed here. Did you mean surplus_years?"
    expect refusal("bad days", sample.terms.replace("[1000", "[-1"))
      == `"minimums[0]": must be at least 0`
    expect refusal("bad days", sample.terms.replace("2000", "2"))
      == "year 1's minimum is above 730, which is all that the daily maximum allows"
  })
}

test "a refund is a whole percentage" {
  sample.on_a_machine(() => {
    for percent in ["-1", "101", "2.5"] {
      terms = sample.terms.replace("}", ", \"refund_percent\": {percent}}")
      expect refusal("bad days", terms).starts_with(`"refund_percent": must be`)
    }
  })
}

test "refund_undelivered is true or false" {
  sample.on_a_machine(() => {
    for value in [`"yes"`, `"true"`, "1", "0", "[]"] {
      terms = sample.terms.replace("}", ", \"refund_undelivered\": {value}}")
      expect refusal("bad days", terms) == `"refund_undelivered": must be true or false`
    }

    expect refusal("bad days", sample.terms.replace("}", `, "refund_undelivered": null}`))
      == `"refund_undelivered": is null`
  })
}

test "bad rows are refused, with their line" {
  sample.on_a_machine(() => {
    expect refusal("terms bad", sample.days_file() + "2025-03-01,1,1\n")
      == "line 4: 2025-03-01 is already recorded"
    expect refusal("terms bad", delivery_header + "2025-03-01,1,\n")
      == "delivered: is empty, but must be a whole number, on line 2"
    expect refusal("terms bad", delivery_header + "2025-03-01,1,1.5\n")
      == "delivered: must be a whole number, on line 2"
    expect refusal("terms bad", delivery_header + "2025-03-01,1,1000000000001\n")
      == "delivered: must be 0 to 1000000000000, on line 2"
    expect refusal("terms bad", "") == "the header has no column named date"
    expect refusal("terms bad", "2025-03-01,1,2\n") == "the header has no column named date"
    expect refusal("terms days --outages bad", outage_header + "2025-01-01,2025-01-02,pipe,0\n")
      == "party: must be one of the allowed values (seller, buyer), on line 2"
  })
}

test "a file may have no rows, and its last row needs no line ending" {
  sample.on_a_machine(() => {
    expected = run_command("terms days")
    write_file("days", sample.days_file().trim_end())
    write_file("outages", outage_header)
    expect expected.exit_code == 0 and run_command("terms days --outages outages") == expected
  })
}

test "the seller's and the buyer's outages may come in separate files" {
  sample.on_a_machine(() => {
    write_file("seller", outage_header + "2027-01-01,2027-12-31,seller,0\n")
    write_file("buyer", outage_header + "2025-07-01,2025-07-02,buyer,0\n")
    expect run_command("terms days --outages seller --outages buyer --on 2028-01-01").stdout
      .contains("3, to 2027-12-31    1,000    1,000             0      0          0\n")
  })
}

test "outages from separate files may overlap" {
  files = Files {
    terms: `
      {"start": "2025-01-01", "minimums": [36500, 36500], "daily_maximum": 150,
       "prepaid_years": 2, "surplus_years": 1}
      `,
    deliveries: ["2025-01-05,0,0", "2025-01-02,150,60", "2025-01-01,100,100", "2025-01-03,150,20"],
  }

  files.on_a_machine(() => {
    write_file("planned", outage_header + "2025-01-02,2025-01-10,seller,60\n")
    write_file(
      "sudden",
      outage_header + "2025-01-03,2025-01-04,seller,20\n2025-01-03,2025-01-05,buyer,120\n",
    )
    expect run_command("terms days --outages planned --outages sudden").stdout == """
      Position on the morning of 2025-01-06

      Warning: 1 earlier day has no record, so no request or delivery is counted.

      Year 1 ends on 2025-12-31, with 360 days left.

      Contract minimum          36,500
        less undelivered gas       310
        less announced outages     200
        less carried surplus         0
      Obligation                35,990
      Taken so far                 180
        of which prepaid             0

      To                Still to take                        Each day
      meet the minimum         35,810  101 (100 on the last 345 days)

      """
  })
}

test "bad prices are refused, wherever they lie" {
  sample.on_a_machine(() => {
    arguments = "terms days --prices bad"
    first = price_header + "2025-01-01,30\n"
    not_in_force = "no price is in force on 2025-01-01, when the contract starts"
    expect refusal(arguments, price_header + "2025-01-02,30\n") == not_in_force
    expect refusal(arguments, price_header) == not_in_force
    expect refusal(arguments, first + "2025-01-01,30\n") == "2025-01-01 has two prices"
    expect refusal(arguments, first + "2040-01-01,30.00001\n")
      == "price: must be a number with at most 4 decimal places, on line 3"
    for price in ["-0.0001", "1000000.0001"] {
      expect refusal(arguments, first + "2020-01-01,{price}\n")
        == "price: must be 0 to 1000000, on line 3"
    }

    expect refusal(arguments, "2025-01-01,30\n") == "the header has no column named first_day"
    expect run_command("terms days --prices missing")
      == CommandResult { exit_code: 2, stderr: "gas-ahead: missing: no such file or folder\n" }
  })
}

test "a price that's too large is refused as out of range, however it's written" {
  price = each("1e7", "-1e2", "1e15", "1e9999", "99999999999999999999")
  sample.on_a_machine(() => {
    expect refusal("terms days --prices bad", price_header + "2025-01-01,{price}\n")
      == "price: must be 0 to 1000000, on line 2"
  })
}

test "a price's columns may come in either order, and it's judged by its value" {
  sample.on_a_machine(() => {
    write_file("prices", "price,first_day\n30.00000,2025-01-01\n")
    expect run_command("terms days --prices prices").stdout.contains("\n1        30.0000  ")
  })
}

test "a missing file or a bad option exits with 2" {
  sample.on_a_machine(() => {
    expect run_command("terms x")
      == CommandResult { exit_code: 2, stderr: "gas-ahead: x: no such file or folder\n" }
    expect run_command("terms days --on 2025-02-30").exit_code == 2
  })
}

test "an option that has one value can't be given two" {
  sample.on_a_machine(() => {
    result = run_command("terms days --on 2026-01-01 --on 2027-01-01")
    expect result.exit_code == 2 and result.stdout == ""
  })
}

fn csv_of<Row: csv.Csv>(rows: [Row]) -> Text {
  var writer = csv.Writer.for_programs(',')
  writer.write_header<Row>()
  for row in rows { writer.write_record(row) }
  writer.take_text()
}

test "the command reports on every record that it's given" (seed: u64) {
  var rng = random.new(seed)
  history = History.random(edit rng)
  Morning { today, report, .. } = random_morning(history, edit rng)
  var rows = history.deliveries.values()
  rng.shuffle(edit rows)

  var outage_files = List.filled(1 + rng.below(3), List<Outage>())
  for outage in history.outages { outage_files[rng.below(outage_files.size)].push(outage) }

  sample.on_a_machine(() => {
    write_file("terms", json.encode(history.terms))
    write_file("days", csv_of(rows))
    var arguments = "terms days --on {today}"
    for index, outages in outage_files {
      write_file("outages{index}", csv_of(outages))
      arguments.add(" --outages outages{index}")
    }

    expect run_command(arguments).stdout == render(report)
  })
}
