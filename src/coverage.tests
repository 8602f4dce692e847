fn group(tests: [Size], includes: [Size]) -> Group { Group { tests: Set.of(tests), includes } }

test "a group covers what it includes, at any depth" {
  groups = [group([0], [2]), group([1, 2], []), group([2, 3], [1]), group([4], [])]
  expect covered_tests(groups, 0) == Set.of([0, 1, 2, 3])
  expect covered_tests(groups, 1) == Set.of([1, 2])
}

test "groups that include each other cover the same tests" {
  groups = [group([0], [1]), group([1], [0, 1]), group([2], [])]
  expect covered_tests(groups, each(0, 1)) == Set.of([0, 1])
}
