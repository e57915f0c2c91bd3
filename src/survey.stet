// All that `label` finds out about a list of peaks. label_report.stet puts it into words.
import ./label { Label }
import ./matching { Criteria }
import ./measurements { Peak }
import ./sideband_tally { Centre, Tally, counts }
import ./signals { Methods }

pub data Entry { peak: read Peak, label: Label }

// How many peaks have each verdict.
pub data Totals { changed: Int, ambiguous: Int, unidentified: Int }

// The sidebands that count by each method. `by_old` is none if the old method doesn't apply.
pub data Tallies { by_exact: Tally, by_old: Tally? }

// `tallies` is none unless sidebands were asked for.
pub data Survey { entries: List<Entry>, totals: Totals, tallies: Tallies?, has_old_method: Bool }

pub fn Survey.of(peaks: [Peak], methods: Methods, criteria: Criteria) -> Survey {
  // Each peak has one entry, in order.
  claim result.entries.size == peaks.size
  claim every at, peak in peaks {
    result.entries[at] == Entry { peak, label: Label.of(peak.hertz, methods, criteria) }
  }

  // Each total counts the peaks that have its verdict.
  claim result.totals.changed == result.entries.count(entry => entry.label.is_changed)
  claim result.totals.ambiguous == result.entries.count(entry => entry.label.is_ambiguous())
  claim result.totals.unidentified == result.entries.count(entry => entry.label.is_unidentified())

  claim result.has_old_method == (methods.old_signals is not none)
  claim (result.tallies is not none) == (criteria.sidebands > 0)
  claim if result.tallies is some(tallies) {
    tallies.are_of(result.entries) and (tallies.by_old is not none) == result.has_old_method
  }

  entries = peaks.map(peak => Entry { peak, label: Label.of(peak.hertz, methods, criteria) })
  totals = Totals {
    changed: entries.count(entry => entry.label.is_changed),
    ambiguous: entries.count(entry => entry.label.is_ambiguous()),
    unidentified: entries.count(entry => entry.label.is_unidentified()),
  }

  has_old_method = methods.old_signals is not none
  tallies = if criteria.sidebands > 0 { Tallies.of(entries, has_old_method) } else { none }
  Survey { entries, totals, tallies, has_old_method }
}

// Whether each method's tally has just the sidebands that count for some peak by that method,
// wherever that peak is in the list.
pub spec fn Tallies.are_of(self, entries: [Entry]) -> Bool {
  every centre: Centre {
    every offset: Int {
      @by_exact.has(centre, offset) == (any entry in entries {
        counts(entry.peak.hertz, entry.label.by_exact.matches, centre, offset)
      })
        and if @by_old is some(tally) {
          tally.has(centre, offset) == any entry in entries {
            entry.label.by_old is some(by_old)
              and counts(entry.peak.hertz, by_old.matches, centre, offset)
          }
        }
    }
  }
}

fn Tallies.of(entries: [Entry], has_old_method: Bool) -> Tallies {
  claim result.are_of(entries) and (result.by_old is not none) == has_old_method

  var by_exact = Tally.new(), by_old = Tally.new()
  for Entry { peak, label } in entries {
    by_exact.add(peak.hertz, label.by_exact.matches)
    if label.by_old is some(finding) { by_old.add(peak.hertz, finding.matches) }
  }

  Tallies { by_exact, by_old: if has_old_method { by_old } else { none } }
}
