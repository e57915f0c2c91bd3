// The text that `label` prints.
import unicode
import ./label { Finding, Label }
import ./matching { Criteria, Harmonic, Match, Sideband }
import ./measurements { Peak }
import ./report { no_old_method, places }
import ./sideband_tally { Centre, Family, Tally, counts }
import ./signals { Methods }

pub fn labels(methods: Methods, peaks: [Peak], criteria: Criteria) -> Text {
  // The report begins with the entries for these peaks, by these methods.
  claim if succeeds {
    last entries(given_peaks, given_methods, given_criteria) returned listed
      and given_peaks == peaks
      and given_criteria == criteria
      and given_methods == methods
      and result.starts_with(listed.text)
  }

  // If sidebands were asked for, the table of those that count comes next.
  claim if criteria.sidebands == 0 {
    sideband_table never called
  } else if succeeds {
    last entries(_, _, _) returned listed
      and last sideband_table(tallied, has_old_method) returned table
      and identical(tallied, listed)
      and has_old_method == (methods.old_signals is not none)
      and result.bytes.starts_with(listed.text.bytes + table.bytes)
  }

  listed = entries(peaks, methods, criteria)
  Entries { text, changed, ambiguous, unidentified, .. } = listed
  var output = text
  if criteria.sidebands > 0 {
    output.add(sideband_table(listed, methods.old_signals is not none))
  }

  changes = if methods.old_signals is none { "" } else { "{changed} changed, " }
  total = peaks.size.with_noun("peak", "peaks")
  output.add("{total}: {changes}{ambiguous} ambiguous, {unidentified} unidentified\n")
  if methods.old_signals is none { output.add(no_old_method) }
  output
}

// What's printed for a list of peaks, how many have each verdict, and which sidebands count.
data Entries {
  text: Text = "",
  changed: Int = 0,
  ambiguous: Int = 0,
  unidentified: Int = 0,
  by_exact: Tally,
  by_old: Tally,
}

fn entries(peaks: [Peak], methods: Methods, criteria: Criteria) -> Entries {
  // Each peak has one entry, in order, and each total counts the peaks that have its verdict.
  claim result.text.bytes
    == peaks.flat_map(peak => entry(peak, Label.of(peak.hertz, methods, criteria)).bytes)
  claim result.changed == peaks.count(peak => Label.of(peak.hertz, methods, criteria).is_changed)
  claim result.ambiguous
    == peaks.count(peak => Label.of(peak.hertz, methods, criteria).is_ambiguous())
  claim result.unidentified
    == peaks.count(peak => Label.of(peak.hertz, methods, criteria).is_unidentified())

  // A method's tally has just the sidebands that count for some peak, wherever that is in the list.
  claim every centre: Centre {
    every offset: Int {
      result.by_exact.has(centre, offset) == any peak in peaks {
        counts(peak.hertz, Label.of(peak.hertz, methods, criteria).by_exact.matches, centre, offset)
      }
    }
  }

  claim every centre: Centre {
    every offset: Int {
      result.by_old.has(centre, offset) == any peak in peaks {
        Label.of(peak.hertz, methods, criteria).by_old is some(by_old)
          and counts(peak.hertz, by_old.matches, centre, offset)
      }
    }
  }

  var all = Entries { by_exact: Tally.new(), by_old: Tally.new() }
  for peak in peaks {
    label = Label.of(peak.hertz, methods, criteria)
    if label.is_changed { all.changed += 1 }
    if label.is_ambiguous() { all.ambiguous += 1 }
    if label.is_unidentified() { all.unidentified += 1 }
    all.by_exact.add(peak.hertz, label.by_exact.matches)
    if label.by_old is some(by_old) { all.by_old.add(peak.hertz, by_old.matches) }
    all.text.add(entry(peak, label))
  }

  all
}

fn entry(peak: Peak, label: Label) -> Text {
  claim result.bytes
    == peak.written.bytes
      + " Hz: ".bytes
      + verdict(label).bytes
      + ['\n']
      + findings(label).bytes
      + ['\n']

  "{peak.written} Hz: {verdict(label)}\n{findings(label)}\n"
}

fn verdict(label: Label) -> Text {
  claim result.contains("changed") == label.is_changed
  claim result.contains("ambiguous") == label.is_ambiguous()
  claim result.contains("unidentified") == label.is_unidentified()

  // It says which methods are ambiguous.
  claim (result.contains("both") or result.contains("exact")) == label.by_exact.is_ambiguous
  claim (result.contains("both") or result.contains("old"))
    == (label.by_old is some(by_old) and by_old.is_ambiguous)

  var words = List<Text>()
  if label.is_changed { words.push("changed") }
  match (label.by_old?.is_ambiguous == true, label.by_exact.is_ambiguous) {
    (true, true) => words.push("ambiguous by both methods")
    (true, false) => words.push("ambiguous by the old method")
    (false, true) => words.push("ambiguous by the exact method")
    (false, false) => {}
  }

  if label.is_unidentified() { words.push("unidentified") }
  if words.is_empty() { "identified" } else { words.join(", ") }
}

// Whether the row says that the method blames the match's part, and why.
spec fn names(row: [Text], method: [u8], found: Match) -> Bool {
  part = found.signal.part
  row.size == 4
    and row[0].bytes == method
    and row[1] == "{part.kind.name} {part.name}"
    and row[2] == cause(found)
}

spec fn names_all(rows: [List<Text>], method: [u8], finding: Finding) -> Bool {
  every found in finding.matches {
    any row in rows { names(row, method, found) }
  }
}

spec fn is_row_of(row: [Text], method: [u8], finding: Finding) -> Bool {
  if finding.matches.size == 0 {
    return row.size == 2 and row[0].bytes == method and row[1] == "nothing fits"
  }

  any found in finding.matches { names(row, method, found) }
}

fn findings(label: Label) -> Text {
  // The table names every part that a method blames, beside that method, and no other part.
  claim last unicode.format_table(rows, _) returned listing
    and listing == result
    and names_all(rows, "  exact", label.by_exact)
    and (if label.by_old is some(by_old) { names_all(rows, "  old", by_old) })
    and every row in rows {
      is_row_of(row, "  exact", label.by_exact)
        or (label.by_old is some(by_old) and is_row_of(row, "  old", by_old))
    }

  var rows = List<List<Text>>()
  if label.by_old is some(by_old) { rows.append(finding_rows("  old", by_old)) }
  rows.append(finding_rows("  exact", label.by_exact))
  unicode.format_table(rows, [:left, :left, :left, :right])
}

fn finding_rows(method: Str, finding: Finding) -> List<List<Text>> {
  claim names_all(result, method, finding)
  claim every row in result { is_row_of(row, method, finding) }

  if finding.matches.is_empty() { return [[method, "nothing fits"]] }
  finding.matches.map(found => {
    [method, "{found.signal.part}", cause(found), "{found.hertz().to_fixed(places)} Hz"]
  })
}

fn sideband_table(listed: Entries, has_old_method: Bool) -> Text {
  // It has the old method's rows, if that applies, and then the exact method's.
  claim last unicode.format_table(rows, _) returned listing
    and result.bytes == "Sidebands on both sides:\n".bytes + listing.bytes + ['\n']
    and rows
      == if has_old_method {
        family_rows("  old", listed.by_old) + family_rows("  exact", listed.by_exact)
      } else {
        family_rows("  exact", listed.by_exact)
      }

  var rows = List<List<Text>>()
  if has_old_method { rows.append(family_rows("  old", listed.by_old)) }
  rows.append(family_rows("  exact", listed.by_exact))
  "Sidebands on both sides:\n{unicode.format_table(rows, [:left, :left, :left, :left])}\n"
}

fn family_rows(method: Str, tally: Tally) -> List<List<Text>> {
  spec listed = tally.on_both_sides()
  claim if listed.size == 0 {
    result is [[name, word]] and name == method and word == "none"
  } else {
    result.size == listed.size
      and every at, family in listed { result[at] == family_row(method, family) }
  }

  families = tally.on_both_sides()
  if families.is_empty() { return [[method, "none"]] }
  families.map(family => family_row(method, family))
}

fn family_row(method: Str, family: Family) -> List<Text> {
  centre = family.centre
  offsets = family.offsets.map(signed).join(" ")
  [method, "{centre.part}", multiple(centre.harmonic, centre.cause), offsets]
}

fn cause(found: Match) -> Text {
  match found.fit {
    :harmonic(harmonic) => multiple(harmonic, found.signal.cause)
    :sideband(Sideband { series, harmonic, offset }) =>
      "{multiple(harmonic, series.cause)}, sideband {signed(offset)}"
  }
}

fn multiple(harmonic: Harmonic, name: Str) -> Text {
  if harmonic == 1 { name } else { "{harmonic} x {name}" }
}

fn signed(offset: Int) -> Text {
  if offset > 0 { "+{offset}" } else { "{offset}" }
}
