// Works out what a scenario should show, by solving a file that the model has edited to match it.
import server/scenarios { run_command }
import ../model
import ./reports

// Returns the summary that a scenario should have, given the file that's edited to match it.
pub fn expected_summary(name: Str, edited: Str, options: Str) -> Text {
  by_hand = run_command("solve - {options}", input: model.without_cut_off(edited))
  summary = reports.summary(by_hand.stdout)
  verdict = summary.trim_prefix("Scenario base ")
  sections = model.cut_off_lines(edited)
  if sections.is_empty() { return "Scenario {name} {verdict}" }
  "Scenario {name} cuts off {sections.size.with_noun("section")}, "
    + "and leaves a demand of {unserved_in(edited)} unserved.\n"
    + "{sections.join("\n")}\nThe rest of scenario {name} {verdict}"
}

// Returns the demand that's cut off, plus the `shortfall`, as a report would print it.
pub fn unserved_in(edited: Str, shortfall: F64 = 0.0) -> Text {
  var total = shortfall
  for _, demand in model.cut_off_junctions(edited) {
    if demand > 0.0 { total += demand }
  }

  total.to_fixed(6).without_trailing_zeros()
}

// Returns the pressures in the report of a file with its cut-off sections deleted, or none if it
// fails. The junctions that the model finds unfed have none.
pub fn pressures_by_hand(edited: Str) -> Map<Text, F64>? {
  result = run_command("solve -", input: model.without_cut_off(edited))
  if result.exit_code != 0 { return none }
  unfed = model.unfed_junctions(edited)
  fed = reports.junctions(result.stdout).filter(junction => not unfed.has(junction.name))
  Map.of(fed, junction => (junction.name, reports.number(junction.pressure)))
}

// Returns the pumps that run outside their tables, each with its table's range.
pub fn overloads_by_hand(edited: Str) -> List<(Text, Text)> {
  rest = model.without_cut_off(edited)
  model.pumps_outside_tables(rest, run_command("solve -", input: rest).stdout)
}
