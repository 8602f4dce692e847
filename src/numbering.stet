// Merges the old tests of one problem into a set that has each input once.
import ./fingerprint { Fingerprint }

pub data OldTest { input: Fingerprint, answer: Fingerprint, is_public: Bool }

// `origin` is the position of the old test that supplies both files.
pub data NewTest { origin: Size, is_public: Bool }

// `new_positions` has, for each old test, the position of the new test that stands for it.
pub data Numbering { tests: List<NewTest>, new_positions: List<Size> }

pub data Contradiction {}

// The new tests are in the order in which their inputs first appear.
pub fn renumber(olds: [OldTest]) -> Numbering {
  // It stops if equal inputs have different answers, and for nothing else.
  claim fails == any a in olds {
    any b in olds { a.input == b.input and a.answer != b.answer }
  }

  claim if succeeds { leads_to_the_same_test(olds, result) }
  claim if succeeds { has_each_input_once(olds, result.tests) }
  claim if succeeds { reveals_nothing(olds, result.tests) }
  claim if succeeds { hides_only_what_was_hidden(olds, result.tests) }

  var tests = List<NewTest>(), new_positions = List<Size>(), by_input = Map<Fingerprint, Size>()
  for at, old_test in olds {
    invariant new_positions.size == at
    invariant every k in 0..tests.size {
      tests[k].origin < at and by_input.get(olds[tests[k].origin].input) == k
    }

    invariant every input, k in by_input { k < tests.size and olds[tests[k].origin].input == input }
    invariant every i in 0..at { by_input.get(olds[i].input) == new_positions[i] }
    invariant every i in 0..at {
      olds[tests[new_positions[i]].origin].answer == olds[i].answer
    }

    invariant every i in 0..at { olds[i].is_public or not tests[new_positions[i]].is_public }

    if by_input.get(old_test.input) is some(position) {
      if olds[tests[position].origin].answer != old_test.answer { fail Contradiction {} }
      if not old_test.is_public { tests[position].is_public = false }
      new_positions.push(position)
    } else {
      by_input[old_test.input] = tests.size
      new_positions.push(tests.size)
      tests.push(NewTest { origin: at, is_public: old_test.is_public })
    }
  }

  Numbering { tests, new_positions }
}

// Every old test leads to a new one that has both its input and its answer.
spec fn leads_to_the_same_test(olds: [OldTest], numbering: Numbering) -> Bool {
  numbering.new_positions.size == olds.size and every i in 0..olds.size {
    numbering.tests.get(numbering.new_positions[i]) is some(new_test)
      and olds.get(new_test.origin) is some(kept)
      and kept.input == olds[i].input
      and kept.answer == olds[i].answer
  }
}

spec fn has_each_input_once(olds: [OldTest], tests: [NewTest]) -> Bool {
  (every new_test in tests { new_test.origin < olds.size }) and every j in 0..tests.size {
    every k in 0..j { olds[tests[j].origin].input != olds[tests[k].origin].input }
  }
}

// No public test has the input of a test that anyone hid.
spec fn reveals_nothing(olds: [OldTest], tests: [NewTest]) -> Bool {
  every old_test in olds {
    every new_test in tests {
      if new_test.is_public and not old_test.is_public {
        olds.get(new_test.origin) is some(shown) and shown.input != old_test.input
      }
    }
  }
}

spec fn hides_only_what_was_hidden(olds: [OldTest], tests: [NewTest]) -> Bool {
  every new_test in tests {
    new_test.is_public
      or (olds.get(new_test.origin) is some(kept)
        and any old_test in olds { old_test.input == kept.input and not old_test.is_public })
  }
}

// For each input that has more than one answer, lists the positions of the old tests by answer.
pub fn disputes(olds: [OldTest]) -> List<List<List<Size>>> {
  var by_input = Map<Fingerprint, Map<Fingerprint, List<Size>>>()
  for at, old_test in olds {
    by_input.get_or_insert(old_test.input, Map()).get_or_insert(old_test.answer, []).push(at)
  }

  by_input.values().filter(by_answer => by_answer.size > 1).map(by_answer => by_answer.values())
}
