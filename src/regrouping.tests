fn group(tests: [Size], includes: [Size]) -> Group { Group { tests: Set.of(tests), includes } }

// In each test, the olds are Kim's small and large, and then Lee's small and large.
const targets: List<Size> = [0, 1, 0, 1]

test "an inclusion that every author has is kept" {
  olds = [group([0], []), group([1], [0]), group([2], []), group([3], [2])]
  expect regroup(olds, targets, 2) == [group([0, 2], []), group([1, 3], [0])]
}

test "one author's inclusion doesn't pull in another's tests" {
  olds = [group([0], []), group([1], [0]), group([2], []), group([3], [])]
  expect regroup(olds, targets, 2) == [group([0, 2], []), group([0, 1, 3], [])]
}

test "one author's inclusion is kept if the other's tests were covered anyway" {
  olds = [group([0], []), group([1], [0]), group([2], []), group([2], [])]
  expect regroup(olds, targets, 2) == [group([0, 2], []), group([1, 2], [0])]
}

test "inclusions in opposite directions don't make the groups equal" {
  olds = [group([0], []), group([1], [0]), group([2], [3]), group([3], [])]
  expect regroup(olds, targets, 2) == [group([0, 2, 3], []), group([0, 1, 3], [])]
}
