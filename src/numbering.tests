fn hidden(input: Str, answer: Str) -> OldTest {
  OldTest { input: fingerprint.of(input), answer: fingerprint.of(answer), is_public: false }
}

fn public(input: Str, answer: Str) -> OldTest {
  OldTest { ..hidden(input, answer), is_public: true }
}

test "repeats take the number of the first copy" {
  olds = [public("a", "1"), hidden("b", "1"), public("a\r\n", "1\n"), hidden("c", "3")]
  expect renumber(olds) == Numbering {
    tests: [
      NewTest { origin: 0, is_public: true },
      NewTest { origin: 1, is_public: false },
      NewTest { origin: 3, is_public: false },
    ],
    new_positions: [0, 1, 0, 2],
  }
}

test "one hidden copy hides the test, whether it comes first, between or last" {
  var olds = List.filled(3, public("a", "1"))
  olds[each(0..3)] = hidden("a", "1")
  expect renumber(olds).tests == [NewTest { origin: 0, is_public: false }]
}

test "every disputed input is listed, with who gives which answer" {
  olds = [
    hidden("a", "1"),
    hidden("b", "2"),
    hidden("a", "9"),
    hidden("c", "3"),
    hidden("a", "1"),
    hidden("c", "3 "),
  ]
  expect renumber(olds) fails Contradiction {}
  expect disputes(olds) == [[[0, 4], [2]], [[3], [5]]]
}

test "a merge that stops always has a dispute to show" (cases: List<(u8, Bool)>) {
  olds = cases.map(((input, answer)) => hidden("{input % 8}", "{answer}"))
  stops = {
    _ = renumber(olds)
    false
  } catch _ {
    true
  }

  expect stops == not disputes(olds).is_empty()
}
