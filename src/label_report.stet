// The text that `label` prints.
import unicode
import ./label { Finding, Label }
import ./matching { Harmonic, Match, Sideband }
import ./measurements { Peak }
import ./report { no_old_method, places }
import ./sideband_tally { Family, Tally }
import ./survey { Survey, Tallies, Totals }

pub fn text(survey: Survey) -> Text {
  // It has each entry, in order, then any table of sidebands, and then the summary.
  spec entries = survey.entries.flat_map(each => entry(each.peak, each.label).bytes)
  claim if survey.tallies is some(tallies) {
    last sideband_table(given) returned table
      and identical(given, tallies)
      and result.bytes == entries + table.bytes + summary(survey).bytes
  } else {
    sideband_table never called and result.bytes == entries + summary(survey).bytes
  }

  var output = ""
  for each in survey.entries { output.add(entry(each.peak, each.label)) }
  if survey.tallies is some(tallies) { output.add(sideband_table(tallies)) }
  output.add(summary(survey))
  output
}

fn summary(survey: Survey) -> Text {
  Totals { changed, ambiguous, unidentified } = survey.totals
  peaks = survey.entries.size.with_noun("peak", "peaks")
  if survey.has_old_method {
    "{peaks}: {changed} changed, {ambiguous} ambiguous, {unidentified} unidentified\n"
  } else {
    "{peaks}: {ambiguous} ambiguous, {unidentified} unidentified\n{no_old_method}"
  }
}

fn entry(peak: Peak, label: Label) -> Text {
  claim result.bytes
    == peak.written.bytes
      + " Hz: ".bytes
      + verdict(label).bytes
      + ['\n']
      + findings(label).bytes
      + ['\n']

  "{peak.written} Hz: {verdict(label)}\n{findings(label)}\n"
}

fn verdict(label: Label) -> Text {
  claim result.contains("changed") == label.is_changed
  claim result.contains("ambiguous") == label.is_ambiguous()
  claim result.contains("unidentified") == label.is_unidentified()

  // It says which methods are ambiguous.
  claim (result.contains("both") or result.contains("exact")) == label.by_exact.is_ambiguous
  claim (result.contains("both") or result.contains("old"))
    == (label.by_old is some(by_old) and by_old.is_ambiguous)

  var words = List<Text>()
  if label.is_changed { words.push("changed") }
  match (label.by_old?.is_ambiguous == true, label.by_exact.is_ambiguous) {
    (true, true) => words.push("ambiguous by both methods")
    (true, false) => words.push("ambiguous by the old method")
    (false, true) => words.push("ambiguous by the exact method")
    (false, false) => {}
  }

  if label.is_unidentified() { words.push("unidentified") }
  if words.is_empty() { "identified" } else { words.join(", ") }
}

// Whether the row says that the method blames the match's part, and why.
spec fn names(row: [Text], method: [u8], found: Match) -> Bool {
  part = found.signal.part
  row.size == 4
    and row[0].bytes == method
    and row[1] == "{part.kind.name} {part.name}"
    and row[2] == cause(found)
}

spec fn names_all(rows: [List<Text>], method: [u8], finding: Finding) -> Bool {
  every found in finding.matches {
    any row in rows { names(row, method, found) }
  }
}

spec fn is_row_of(row: [Text], method: [u8], finding: Finding) -> Bool {
  if finding.matches.size == 0 {
    return row.size == 2 and row[0].bytes == method and row[1] == "nothing fits"
  }

  any found in finding.matches { names(row, method, found) }
}

fn findings(label: Label) -> Text {
  // The table names every part that a method blames, beside that method, and no other part.
  claim last unicode.format_table(rows, _) returned listing
    and listing == result
    and names_all(rows, "  exact", label.by_exact)
    and (if label.by_old is some(by_old) { names_all(rows, "  old", by_old) })
    and every row in rows {
      is_row_of(row, "  exact", label.by_exact)
        or (label.by_old is some(by_old) and is_row_of(row, "  old", by_old))
    }

  var rows = List<List<Text>>()
  if label.by_old is some(by_old) { rows.append(finding_rows("  old", by_old)) }
  rows.append(finding_rows("  exact", label.by_exact))
  unicode.format_table(rows, [:left, :left, :left, :right])
}

fn finding_rows(method: Str, finding: Finding) -> List<List<Text>> {
  claim names_all(result, method, finding)
  claim every row in result { is_row_of(row, method, finding) }

  if finding.matches.is_empty() { return [[method, "nothing fits"]] }
  finding.matches.map(found => {
    [method, "{found.signal.part}", cause(found), "{found.hertz().to_fixed(places)} Hz"]
  })
}

fn sideband_table(tallies: Tallies) -> Text {
  // It has the old method's rows, if that applies, and then the exact method's.
  claim last unicode.format_table(rows, _) returned listing
    and result.bytes == "Sidebands on both sides:\n".bytes + listing.bytes + ['\n']
    and rows
      == if tallies.by_old is some(by_old) {
        family_rows("  old", by_old) + family_rows("  exact", tallies.by_exact)
      } else {
        family_rows("  exact", tallies.by_exact)
      }

  var rows = List<List<Text>>()
  if tallies.by_old is some(by_old) { rows.append(family_rows("  old", by_old)) }
  rows.append(family_rows("  exact", tallies.by_exact))
  "Sidebands on both sides:\n{unicode.format_table(rows, [:left, :left, :left, :left])}\n"
}

fn family_rows(method: Str, tally: Tally) -> List<List<Text>> {
  spec listed = tally.on_both_sides()
  claim if listed.size == 0 {
    result is [[name, word]] and name == method and word == "none"
  } else {
    result.size == listed.size
      and every at, family in listed { result[at] == family_row(method, family) }
  }

  families = tally.on_both_sides()
  if families.is_empty() { return [[method, "none"]] }
  families.map(family => family_row(method, family))
}

fn family_row(method: Str, family: Family) -> List<Text> {
  centre = family.centre
  offsets = family.offsets.map(signed).join(" ")
  [method, "{centre.part}", multiple(centre.harmonic, centre.cause), offsets]
}

fn cause(found: Match) -> Text {
  match found.fit {
    :harmonic(harmonic) => multiple(harmonic, found.signal.cause)
    :sideband(Sideband { series, harmonic, offset }) =>
      "{multiple(harmonic, series.cause)}, sideband {signed(offset)}"
  }
}

fn multiple(harmonic: Harmonic, name: Str) -> Text {
  if harmonic == 1 { name } else { "{harmonic} x {name}" }
}

fn signed(offset: Int) -> Text {
  if offset > 0 { "+{offset}" } else { "{offset}" }
}
