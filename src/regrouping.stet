// Joins the authors' groups into one list, without changing what any group covers.
//
// The inclusions can't simply be pooled. If only Kim's "large" includes "small", pooling would put
// Lee's small tests in "large" too. So an inclusion is kept only if it brings in nothing new.
// Otherwise the tests that it stood for are listed one by one.
import ./coverage { Depth, Group, covers, covers_within, is_well_formed }

// `olds` has every author's groups in one list, and `targets` says which of the `count` merged
// groups each one is part of.
pub fn regroup(olds: [Group], targets: [Size], count: Size) -> List<Group> {
  proved require fits(olds, targets, count)
  claim result.size == count and is_well_formed(result)
  claim every target in 0..count {
    every position: Size {
      covers(result, target, position) == was_covered(olds, targets, target, position)
    }
  }

  var wanted = List<Set<Size>>()
  for target in 0..count { wanted.push(old_coverage(olds, targets, target)) }

  var merged = List<Group>()
  for target in 0..count {
    invariant merged.size == target

    // These two facts about single groups give the claim, by induction on the depth of inclusion.
    invariant every k in 0..target { adds_nothing(merged[k], wanted, k) }
    invariant every at in 0..olds.size {
      if targets[at] < target { keeps_all_of(merged[targets[at]], olds, targets, at) }
    }

    merged.push(merged_group(olds, targets, wanted, target))
  }

  prove every target in 0..count {
    every position: Size {
      every depth: Depth {
        if covers_within(merged, target, position, depth.levels) { wanted[target].has(position) }
      }
    }
  } by {
    nothing_is_gained(merged, wanted, target, position, depth.levels)
  }

  prove every at in 0..olds.size {
    every position: Size {
      every depth: Depth {
        if covers_within(olds, at, position, depth.levels) { covers(merged, targets[at], position) }
      }
    }
  } by {
    nothing_is_lost(olds, targets, merged, at, position, depth.levels)
  }

  merged
}

pub spec fn fits(olds: [Group], targets: [Size], count: Int) -> Bool {
  is_well_formed(olds) and targets.size == olds.size and every target in targets { target < count }
}

// Whether any author's part of the merged group covered the test.
pub spec fn was_covered(olds: [Group], targets: [Size], target: Int, position: Size) -> Bool {
  any at in 0..targets.size { targets[at] == target and covers(olds, at, position) }
}

fn old_coverage(olds: [Group], targets: [Size], target: Size) -> Set<Size> {
  proved require is_well_formed(olds) and targets.size == olds.size
  claim every position: Size {
    result.has(position) == was_covered(olds, targets, target, position)
  }

  var covered = Set<Size>()
  for at in 0..olds.size {
    invariant every position: Size {
      covered.has(position) == any i in 0..at { targets[i] == target and covers(olds, i, position) }
    }

    if targets[at] == target { covered.add_all(coverage.covered_tests(olds, at)) }
  }

  covered
}

fn merged_group(olds: [Group], targets: [Size], wanted: [Set<Size>], target: Size) -> Group {
  proved require fits(olds, targets, wanted.size) and target < wanted.size
  proved require is_old_coverage(olds, targets, wanted)
  claim adds_nothing(result, wanted, target)
  claim every at in 0..olds.size {
    if targets[at] == target { keeps_all_of(result, olds, targets, at) }
  }

  var merged = Group {}
  for at, part in olds {
    invariant adds_nothing(merged, wanted, target)
    invariant every i in 0..at {
      if targets[i] == target { keeps_all_of(merged, olds, targets, i) }
    }

    if targets[at] != target { continue }

    proof coverage.covers_its_parts(olds, at)
    merged.tests.add_all(part.tests)
    for done, included in part.includes {
      invariant adds_nothing(merged, wanted, target) and merged.tests.has_all(part.tests)
      invariant every i in 0..at {
        if targets[i] == target { keeps_all_of(merged, olds, targets, i) }
      }

      invariant every j in 0..done { stands_for(merged, olds, targets, part.includes[j]) }

      if wanted[target].has_all(wanted[targets[included]]) {
        merged.includes.push_unique(targets[included])
      } else {
        merged.tests.add_all(coverage.covered_tests(olds, included))
      }
    }
  }

  merged
}

// The rest is the proof of `regroup`.

spec fn is_old_coverage(olds: [Group], targets: [Size], wanted: [Set<Size>]) -> Bool {
  every target in 0..wanted.size {
    every position: Size {
      wanted[target].has(position) == was_covered(olds, targets, target, position)
    }
  }
}

spec fn adds_nothing(merged: Group, wanted: [Set<Size>], target: Int) -> Bool {
  0 <= target < wanted.size
    and wanted[target].has_all(merged.tests)
    and every included in merged.includes {
      included < wanted.size and wanted[target].has_all(wanted[included])
    }
}

spec fn keeps_all_of(merged: Group, olds: [Group], targets: [Size], at: Int) -> Bool {
  olds.get(at) is some(part)
    and merged.tests.has_all(part.tests)
    and every included in part.includes { stands_for(merged, olds, targets, included) }
}

// Whether the merged group has an old inclusion, as such or written out.
spec fn stands_for(merged: Group, olds: [Group], targets: [Size], included: Size) -> Bool {
  (targets.get(included) is some(target) and merged.includes.has(target)) or every position: Size {
    if covers(olds, included, position) { merged.tests.has(position) }
  }
}

proof fn nothing_is_gained(
  merged: [Group],
  wanted: [Set<Size>],
  target: Int,
  position: Size,
  levels: Int,
) {
  require every k in 0..merged.size { adds_nothing(merged[k], wanted, k) }
  require covers_within(merged, target, position, levels)
  claim wanted[target].has(position)
  decreases levels

  step =
    merged[target].includes.first_where(next => covers_within(merged, next, position, levels - 1))
  if levels > 0 and step is some(next) {
    nothing_is_gained(merged, wanted, next, position, levels - 1)
  }
}

proof fn nothing_is_lost(
  olds: [Group],
  targets: [Size],
  merged: [Group],
  at: Int,
  position: Size,
  levels: Int,
) {
  require fits(olds, targets, merged.size)
  require every i in 0..olds.size { keeps_all_of(merged[targets[i]], olds, targets, i) }
  require covers_within(olds, at, position, levels)
  claim covers(merged, targets[at], position)
  decreases levels

  coverage.covers_its_parts(merged, targets[at])
  step = olds[at].includes.first_where(next => covers_within(olds, next, position, levels - 1))
  if levels > 0 and step is some(next) {
    nothing_is_lost(olds, targets, merged, next, position, levels - 1)
  }
}
