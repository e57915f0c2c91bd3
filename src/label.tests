import ./matching { Tolerance }

// Makes a bearing's signal from each word. The word "a" fits the peak, and "a-" misses it.
fn signals_from(words: Str) -> List<Signal> {
  words.words().list().map(word => Signal {
    part: Part { kind: :bearing, name: word.trim_suffix("-") },
    cause: "fault",
    hertz: Fraction.whole(if word.ends_with("-") { 102 } else { 101 }),
  })
}

const criteria = Criteria {
  tolerance: Tolerance { amount: Fraction.whole(1), unit: :hertz },
  harmonics: 1,
}

fn verdict(by_old: Str, by_exact: Str) -> Text {
  methods = Methods { exact_signals: signals_from(by_exact), old_signals: signals_from(by_old) }
  label = Label.of(Fraction.whole(100), methods, criteria)
  flags = [
    ("changed", label.is_changed),
    ("ambiguous", label.is_ambiguous()),
    ("unidentified", label.is_unidentified()),
  ]
  flags.filter(flag => flag.1).map(flag => flag.0).join(" ")
}

test verdict {
  "a b-", "a b-" => ""
  "a a", "a- a"  => ""  // Two faults of one part are neither a change nor an ambiguity.
  "a b-", "a- b" => "changed"
  "a-", "a"      => "changed"
  "a", "a-"      => "changed"
  "a b", "b a"   => "ambiguous"
  "a b", "a b-"  => "changed ambiguous"
  "a b-", "a b"  => "changed ambiguous"
  "a-", "a-"     => "unidentified"
  "", ""         => "unidentified"
}

test "nothing has changed if the old method doesn't apply" {
  methods = Methods { exact_signals: signals_from("a b"), old_signals: none }
  label = Label.of(Fraction.whole(100), methods, criteria)
  expect not label.is_changed and label.is_ambiguous() and label.by_old is none
}

test "a shaft and a bearing that have the same name are different parts" {
  var both = signals_from("a a")
  both[1].part.kind = :shaft
  methods = Methods { exact_signals: both, old_signals: both }
  expect Label.of(Fraction.whole(100), methods, criteria).is_ambiguous()
}
