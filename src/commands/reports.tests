// Takes a printed report apart, for the tests of the commands.

pub data LinkRow { kind: Text, name: Text, from: Text, to: Text, flow: Text, loss: Text }
pub data NodeRow { kind: Text, name: Text, demand: Text, head: Text, pressure: Text }

// Blank lines set the verdicts and the tables apart.
pub fn parts(report: Str) -> List<Text> {
  report.trim_end().split_text("\n\n").map(part => "{part}")
}

// Returns the first verdict, with its offenders and warnings.
pub fn summary(report: Str) -> Text { parts(report)[0] }

// A cell may have single spaces in it, as "cut off" does.
fn cells(line: Str) -> List<Text> {
  line.split_text("  ").map(cell => "{cell.trim()}").filter(cell => not cell.is_empty())
}

// Returns the cells below the headings, in the table whose first heading is `title`.
pub fn rows(report: Str, title: Str) -> List<List<Text>> {
  text = parts(report).first_where(part => part.starts_with("{title} "))
    else panic("there's no such table")
  text.lines()[1..].map(cells)
}

// Returns the rows of links in a single scenario's report. A failure has none.
pub fn links(report: Str) -> List<LinkRow> {
  report.lines().filter_map(line => {
    [kind, name, from, to, flow, loss] = cells(line) else return none
    if kind is not "pipe" | "pump" | "valve" { return none }
    LinkRow { kind, name, from, to, flow, loss }
  })
}

// Does the same for junctions and reservoirs.
pub fn nodes(report: Str) -> List<NodeRow> {
  report.lines().filter_map(line => {
    [kind, name, _, demand, head, pressure] = cells(line) else return none
    if kind is not "junction" | "reservoir" { return none }
    NodeRow { kind, name, demand, head, pressure }
  })
}

pub fn junctions(report: Str) -> List<NodeRow> {
  nodes(report).filter(row => row.kind == "junction")
}

pub fn flows(report: Str) -> List<Text> { links(report).map(row => row.flow) }

pub fn number(cell: Str) -> F64 { cell.to_float() else panic("that cell isn't a number") }

// Whether a cell such as "2.5 at Mill" names a junction with the least `rank`, and shows its value,
// to within `slack`.
pub fn shows_least(cell: Str, values: Map<Text, F64>, slack: F64, rank: fn(F64) -> F64) -> Bool {
  [amount, "at", junction] = cell.words().list() else return cell == "-" and values.is_empty()
  (some(shown), some(own)) = (amount.to_float(), values.get(junction)) else return false
  (shown - own).abs() <= slack and values.all((_, other) => rank(shown) <= rank(other) + slack)
}
