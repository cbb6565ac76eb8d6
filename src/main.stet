// The command: reads a contract's files, and prints the library's report.
import cli
import csv
import io
import json
import system
import time { Date }
import ./contract { Contract, Delivery, InvalidRecord, Outage }
import ./prices { PriceChange }
import ./render { render }
import ./report { Report }
import ./terms { Terms }

// Replays a take-or-pay gas contract, and shows what must be taken before rights expire.
data Options {
  terms: cli.File,          // the contract's terms, as JSON
  deliveries: cli.File,     // CSV with the columns date, requested and delivered
  outages: List<cli.File>,  // CSV with the columns first_day, last_day, party and capacity
  prices: cli.File?,        // CSV with the columns first_day and price, to show the bills
  on: Date?,                // the morning to report on (default: the day after the latest delivery)
  json: Bool,               // print the report as JSON
}

Options is cli.Cli {
  terms as "TERMS", deliveries as "DELIVERIES", on as "--on DATE"
}

type Failure = invalid(Text) | unreadable(Text)

type BadCsv = no_column(Text) | refused(line: Int, reason: InvalidRecord)

BadCsv is Shown {
  fn text(self) -> Text {
    match self {
      :no_column(name) => "the header has no column named {name}"
      :refused(line, reason) => "line {line}: {reason}"
    }
  }
}

fn read_text(file: cli.File) -> Text {
  io.read_text(file.path()) catch e { fail Failure.unreadable(e.unquoted()) }
}

fn read_contract(file: cli.File) -> Contract {
  text = read_text(file)
  Contract.new(json.decode_strict<Terms>(text)) catch e {
    fail Failure.invalid("{file.text()}: {e}")
  }
}

fn read_rows<Row: csv.Csv + Owned>(file: cli.File, add: fn(Row) fails InvalidRecord) {
  text = read_text(file)
  each_row<Row>(text, add) catch e { fail Failure.invalid("{file.text()}: {e}") }
}

fn each_row<Row: csv.Csv + Owned>(text: Str, add: fn(Row) fails InvalidRecord) {
  var reader = csv.named_reader(text, ',')

  // Without this, a file whose only row was mistaken for its header would pass as empty.
  for column in csv.column_names<Row>() {
    if not reader.names.has(column) { fail BadCsv.no_column(column) }
  }

  while reader.next() {
    row = reader.decode<Row>()
    add(row) catch reason { fail BadCsv.refused(reader.line, reason) }
  }
}

fn read_prices(file: cli.File, edit contract: Contract) {
  var rows = List<PriceChange>()
  read_rows<PriceChange>(file, row => rows.push(row))
  contract.set_prices(rows) catch e { fail Failure.invalid("{file.text()}: {e}") }
}

fn run(options: Options) -> Text {
  var contract = read_contract(options.terms)
  read_rows<Delivery>(options.deliveries, delivery => contract.record(delivery))
  for file in options.outages {
    read_rows<Outage>(file, outage => contract.add_outage(outage))
  }

  if options.prices is some(file) { read_prices(file, edit contract) }
  position = Report.of(contract, options.on else contract.next_day())
  if options.json { json.pretty(json.encode(position)) + "\n" } else { render(position) }
}

fn report_error(exit_code: u8, message: Str) -> u8 {
  io.report(exit_code, "gas-ahead: {system.unquoted_line(message)}")
}

fn main() -> u8 {
  options = cli.read<Options>("gas-ahead", reject_repeats: true) catch e { return cli.report(e) }
  output = run(options) catch failure {
    return match failure {
      :invalid(message) => report_error(1, message)
      :unreadable(message) => report_error(2, message)
    }
  }

  io.with_stdout(add => add(output)) catch e {
    return report_error(3, "the output is incomplete: {e.text()}")
  }

  0
}
