// Writes a report for people to read.
import unicode
import ./report { ClosedYear, Report }

pub fn render(report: Report) -> Text {
  var sections: List<Text> = ["Position on the morning of {report.today}\n"]
  if report.unrecorded_days > 0 {
    days = report.unrecorded_days.with_noun("earlier day has", "earlier days have")
    sections.push("Warning: {days} no record, so no request or delivery is counted.\n")
  }

  if not report.closed_years.is_empty() {
    sections.push(minimums_table(report.closed_years))
    sections.push(balances_table(report.closed_years))
  }

  sections.join("\n")
}

fn minimums_table(years: [ClosedYear]) -> Text {
  rows = years.map(year => {
    totals = year.statement.totals
    settled = year.statement.settled
    row("{year.number}, to {year.last_day}", [
      totals.minimum,
      settled.excused,
      settled.surplus_used,
      totals.taken,
      settled.shortfall,
    ])
  })

  table_of(["Year", "Minimum", "Excused", "Surplus used", "Taken", "Shortfall"], rows)
}

fn balances_table(years: [ClosedYear]) -> Text {
  rows = years.map(year => {
    closed = year.statement
    prepaid = [
      closed.settled.shortfall,
      closed.settled.recovered,
      closed.prepaid_expired,
      closed.prepaid_left,
    ]
    surplus = [
      closed.settled.surplus_earned,
      closed.settled.surplus_used,
      closed.surplus_expired,
      closed.surplus_left,
    ]
    row("{year.number}", prepaid[..] + surplus[..])
  })

  table_of(
    ["Year", "Prepaid", "recovered", "expired", "left", "Surplus", "used", "expired", "left"],
    rows,
  )
}

fn row(label: Str, amounts: [Int]) -> List<Text> {
  var cells: List<Text> = [label]
  for amount in amounts { cells.push(amount.with_commas()) }
  cells
}

// The first column is a label, and the rest are aligned as numbers.
fn table_of(take headings: List<Text>, rows: [List<Text>]) -> Text {
  alignments =
    List.filled_by(headings.size, column => if column == 0 { unicode.Align.left } else { :right })
  var lines: List<List<Text>> = [headings]
  lines.extend(rows)
  unicode.format_table(lines, alignments)
}
