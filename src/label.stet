// What each method blames a peak on, and whether that's changed or ambiguous.
import ./fraction { Fraction }
import ./matching { Criteria, Match, can_fit }
import ./signals { Methods, Part, Signal }

// One method's answer.
pub data Finding { matches: List<Match>, is_ambiguous: Bool }

// `by_old` is none if the old method doesn't apply to the train.
pub data Label { by_exact: Finding, by_old: Finding?, is_changed: Bool }

// Whether a method that has these signals should blame the part for the peak.
pub spec fn is_suspect(part: Part, signals: [Signal], peak: Fraction, criteria: Criteria) -> Bool {
  any signal in signals { signal.part == part and can_fit(signal, peak, criteria) }
}

pub spec fn Finding.is_right(self, signals: [Signal], peak: Fraction, criteria: Criteria) -> Bool {
  (every part: Part { @blames(part) == is_suspect(part, signals, peak, criteria) })
    and @is_ambiguous == any a: Part {
      any b: Part { a != b and @blames(a) and @blames(b) }
    }
}

pub spec fn Finding.blames(self, part: Part) -> Bool {
  any found in @matches { found.signal.part == part }
}

pub fn Label.of(peak: Fraction, methods: Methods, criteria: Criteria) -> Label {
  claim result.by_exact.is_right(methods.exact_signals, peak, criteria)
  claim if methods.old_signals is some(old_signals) {
    result.by_old is some(by_old)
      and by_old.is_right(old_signals, peak, criteria)
      and result.is_changed
        == any part: Part { by_old.blames(part) != result.by_exact.blames(part) }
  } else {
    result.by_old is none and not result.is_changed
  }

  // It's unidentified only if neither method blames anything.
  claim result.is_unidentified()
    == (result.by_exact.matches.is_empty()
      and not (result.by_old is some(by_old) and by_old.matches.size > 0))

  by_exact = Finding.of(peak, methods.exact_signals, criteria)
  old_signals = methods.old_signals else return Label { by_exact, by_old: none, is_changed: false }
  by_old = Finding.of(peak, old_signals, criteria)
  is_changed = by_old.blames_more_than(by_exact) or by_exact.blames_more_than(by_old)
  Label { by_exact, by_old, is_changed }
}

// Asking for more sidebands never drops a part from a method's answer.
pub proof fn more_sidebands_drop_no_part(
  peak: Fraction,
  signals: [Signal],
  fewer: Criteria,
  more: Criteria,
  part: Part,
) {
  require more == Criteria { ..fewer, sidebands: more.sidebands }, fewer.sidebands <= more.sidebands
  claim if Finding.of(peak, signals, fewer).blames(part) {
    Finding.of(peak, signals, more).blames(part)
  }
}

pub fn Label.is_ambiguous(self) -> Bool {
  claim result == (@by_exact.is_ambiguous or (@by_old is some(by_old) and by_old.is_ambiguous))

  @by_exact.is_ambiguous or @by_old?.is_ambiguous == true
}

// Whether no method blames any part.
pub fn Label.is_unidentified(self) -> Bool { @by_exact.matches.is_empty() and not @is_changed }

fn Finding.of(peak: Fraction, signals: [Signal], criteria: Criteria) -> Finding {
  claim result.is_right(signals, peak, criteria)

  matches = matching.matches(signals, peak, criteria)
  is_ambiguous = matches.any(found => found.signal.part != matches[0].signal.part)
  Finding { matches, is_ambiguous }
}

// Whether this blames a part that `other` doesn't.
fn Finding.blames_more_than(self, other: Finding) -> Bool {
  claim result == any part: Part { @blames(part) and not other.blames(part) }

  @matches.any(ours => other.matches.all(theirs => theirs.signal.part != ours.signal.part))
}
