// Writes a report for people to read.
import unicode
import ./account { Account }
import ./amount { Amount }
import ./money { Money, PricedPlan }
import ./outlook { ExpiringSurplus, Outlook, Right }
import ./plan { Plan, Target }
import ./report { ClosedYear, Report }

pub fn render(report: Report) -> Text {
  var sections: List<Text> = ["Position on the morning of {report.today}\n"]
  if report.unrecorded_days > 0 {
    days = report.unrecorded_days.with_noun("earlier day has", "earlier days have")
    sections.push("Warning: {days} no record, so no request or delivery is counted.\n")
  }

  if report.excess_deliveries is some(excess) {
    days = excess.days.with_noun("day has", "days have")
    limits = "the daily maximum or an outage's capacity"
    largest = "{excess.largest.with_commas()} on {excess.date}"
    sections.push("Warning: {days} a delivery above {limits}, by up to {largest}.\n")
  }

  if not report.closed_years.is_empty() {
    sections.push(minimums_table(report.closed_years))
    sections.push(balances_table(report.closed_years))
  }

  match report.outlook {
    some(outlook) => sections.append(outlook_sections(outlook))
    none => sections.push("The contract has ended, and no rights are left.\n")
  }

  if report.money is some(money) { sections.append(money_sections(money, report.outlook)) }
  sections.join("\n")
}

fn outlook_sections(outlook: Outlook) -> List<Text> {
  days_left = outlook.days_left.with_noun("day", "days")
  var sections: List<Text> = [
    "Year {outlook.year} ends on {outlook.last_day}, with {days_left} left.\n",
    obligation_table(outlook),
  ]

  rights = outlook.prepaid.map(right => right_row("Prepaid", right))
    + outlook.surplus.map(right => right_row("Surplus", right))
  if not rights.is_empty() {
    sections.push(table_of(["Rights held", "Quantity", "Last day"], rights))
  }

  sections.push(targets_table(outlook))
  if outlook.lowered_by_requests > 0 and outlook.has_goal_out_of_reach() {
    lowered = outlook.lowered_by_requests.with_commas()
    sections.push(
      "Requesting all that you may during the seller's outages lowers the obligation by {lowered}.\n"
    )
  }

  if outlook.unsavable_prepaid > 0 {
    lost = outlook.unsavable_prepaid.with_commas()
    sections.push("Even at full intake, {lost} of the prepaid gas will expire.\n")
  }

  if outlook.expiring_surplus is some(expiring) {
    opening = "A surplus of {expiring.quantity.with_commas()} expires this year"
    sections.push(surplus_advice(opening, "it", expiring))
  }

  if outlook.surplus_without_room is some(at_risk) {
    opening = "Later years have no room for {at_risk.quantity.with_commas()} of the surplus"
    sections.push(surplus_advice(opening, "that", at_risk))
  }

  sections
}

fn obligation_table(outlook: Outlook) -> Text {
  obligation = outlook.obligation
  rows: List<List<Text>> = [
    row("  less undelivered gas", [obligation.excused]),
    row("  less announced outages", [obligation.announced_outages]),
    row("  less carried surplus", [obligation.surplus]),
    row("Obligation", [obligation.net]),
    row("Taken so far", [outlook.taken]),
    row("  of which prepaid", [outlook.recovered]),
  ]

  table_of(row("Contract minimum", [obligation.minimum]), rows)
}

fn right_row(kind: Str, right: Right) -> List<Text> {
  ["{kind} from year {right.from_year}", right.quantity.with_commas(), "{right.last_day}"]
}

fn targets_table(outlook: Outlook) -> Text {
  rows = outlook.goals().map(((plan, target)) => target_row(label_of(plan, outlook), target))
  table_of(["To", "Still to take", "Each day"], rows)
}

fn label_of(plan: Plan, outlook: Outlook) -> Text {
  match plan {
    :nothing_more => "take nothing more"
    :meet_minimum => "meet the minimum"
    :save_expiring => "and save the {outlook.expiring_prepaid.with_commas()} expiring this year"
    :save_all => "and save what later years have no room for"
    :full_intake => "take all that can flow"
    :full_requests => "and request all that you may"
  }
}

fn target_row(goal: Str, target: Target) -> List<Text> {
  pace = match target.pace {
    :daily(rate) if target.slower_days > 0 => {
      days = if target.slower_days == 1 { "day" } else { "{target.slower_days} days" }
      "{rate.with_commas()} ({(rate - 1).with_commas()} on the last {days})"
    }
    :daily(rate) => rate.with_commas()
    :out_of_reach_by(missing) => "out of reach by {missing.with_commas()}"
  }

  [goal, target.quantity.with_commas(), pace]
}

fn surplus_advice(opening: Str, pronoun: Str, expiring: ExpiringSurplus) -> Text {
  most = expiring.take_at_most else return "{opening}, and none of {pronoun} can be used.\n"
  usable = expiring.usable.with_commas()
  "{opening}. To use {usable} of {pronoun}, take at most {most.with_commas()} more.\n"
}

fn minimums_table(years: [ClosedYear]) -> Text {
  rows = years.map(year => {
    totals = year.statement.totals
    settled = year.statement.settled
    row("{year.number}, to {year.last_day}", [
      totals.minimum,
      settled.excused,
      settled.surplus_used,
      totals.taken,
      settled.shortfall,
    ])
  })

  table_of(["Year", "Minimum", "Excused", "Surplus used", "Taken", "Shortfall"], rows)
}

fn balances_table(years: [ClosedYear]) -> Text {
  rows = years.map(year => {
    closed = year.statement
    prepaid = [
      closed.settled.shortfall,
      closed.settled.recovered,
      closed.prepaid_expired,
      closed.prepaid_left,
    ]
    surplus = [
      closed.settled.surplus_earned,
      closed.settled.surplus_used,
      closed.surplus_expired,
      closed.surplus_left,
    ]
    row("{year.number}", prepaid[..] + surplus[..])
  })

  table_of(
    ["Year", "Prepaid", "recovered", "expired", "left", "Surplus", "used", "expired", "left"],
    rows,
  )
}

fn money_sections(money: Money, open_year: Outlook?) -> List<Text> {
  var sections = List<Text>()
  if not money.closed_years.is_empty() {
    sections.push(bills_table(money.closed_years))
    sections.push(worth_table(money.closed_years))
  }

  if open_year is some(outlook) { sections.push(plans_table(money.plans, outlook)) }
  sections
}

fn bills_table(years: [Account]) -> Text {
  rows = List.filled_by(years.size, y => {
    year = years[y]
    money_row(["{y + 1}"], [year.gas_bought, year.top_up, year.shortfall, year.refund, year.bill])
  })

  table_of(["Year", "Gas bought", "Top-up", "Shortfall", "Refund", "Bill"], rows)
}

fn worth_table(years: [Account]) -> Text {
  rows = List.filled_by(years.size, y => {
    year = years[y]
    amounts = [year.shortfall, year.recovered, year.refund, year.lost, year.left]
    money_row(["{y + 1}", "{year.price_paid}".with_commas()], amounts)
  })

  table_of(["Year", "Price paid", "Prepaid", "recovered", "refunded", "lost", "left"], rows)
}

fn plans_table(plans: [PricedPlan], outlook: Outlook) -> Text {
  rows = plans.map(priced => {
    year = priced.account
    money_row([label_of(priced.plan, outlook)], [year.bill, year.lost, year.left])
  })

  table_of(["If you", "Bill", "Prepaid lost", "Prepaid left"], rows)
}

fn money_row(take first_cells: List<Text>, amounts: [Amount]) -> List<Text> {
  first_cells + amounts.map(amount => "{amount}".with_commas())
}

fn row(label: Str, amounts: [Int]) -> List<Text> {
  var cells: List<Text> = [label]
  for amount in amounts { cells.push(amount.with_commas()) }
  cells
}

// The first column is a label, and the rest are aligned as numbers.
fn table_of(take headings: List<Text>, rows: [List<Text>]) -> Text {
  alignments =
    List.filled_by(headings.size, column => if column == 0 { unicode.Align.left } else { :right })
  var lines: List<List<Text>> = [headings]
  lines.extend(rows)
  unicode.format_table(lines, alignments)
}
