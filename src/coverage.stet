// Says which tests a scoring group covers: its own, and those of the groups that it includes.

// `tests` are positions in the merged set, and `includes` are positions in the same list of groups.
// Groups may include each other in a circle, and then they cover the same tests.
pub data Group { tests: Set<Size> = Set(), includes: List<Size> = [] }

pub spec fn is_well_formed(groups: [Group]) -> Bool {
  every group in groups {
    every included in group.includes { included < groups.size }
  }
}

pub spec data Depth { levels: Int }

// This is what "covers" means in every claim.
pub spec fn covers(groups: [Group], at: Int, position: Size) -> Bool {
  any depth: Depth { covers_within(groups, at, position, depth.levels) }
}

pub spec fn covers_within(groups: [Group], at: Int, position: Size, levels: Int) -> Bool {
  decreases levels

  group = groups.get(at) else return false
  group.tests.has(position)
    or (levels > 0
      and any included in group.includes { covers_within(groups, included, position, levels - 1) })
}

pub fn covered_tests(groups: [Group], start: Size) -> Set<Size> {
  proved require is_well_formed(groups) and start < groups.size
  claim every position: Size { result.has(position) == covers(groups, start, position) }

  var covered = Set<Size>(), visited = Set<Size>(), waiting: List<Size> = [start]
  loop {
    invariant visited.has(start) or waiting.has(start)
    invariant every position in covered { covers(groups, start, position) }
    invariant every at in waiting { at < groups.size and covers_all_of(groups, start, at) }
    invariant every at in visited { at < groups.size and covered.has_all(groups[at].tests) }
    invariant every at in visited {
      every included in groups[at].includes { visited.has(included) or waiting.has(included) }
    }

    at = waiting.pop() else break
    if visited.has(at) { continue }
    proof covers_its_parts(groups, at)
    visited.add(at)
    covered.add_all(groups[at].tests)
    waiting.extend(groups[at].includes)
  }

  prove every position: Size {
    every depth: Depth {
      if covers_within(groups, start, position, depth.levels) { covered.has(position) }
    }
  } by {
    nothing_is_missed(groups, visited, covered, start, position, depth.levels)
  }

  covered
}

pub spec fn has_tests_below(groups: [Group], count: Int) -> Bool {
  every group in groups {
    every position in group.tests { position < count }
  }
}

pub spec fn covers_all_of(groups: [Group], outer: Int, inner: Int) -> Bool {
  every position: Size {
    if covers(groups, inner, position) { covers(groups, outer, position) }
  }
}

pub proof fn covers_its_parts(groups: [Group], at: Int) {
  require 0 <= at < groups.size
  claim every position in groups[at].tests { covers(groups, at, position) } by {
    covers_at_depth(groups, at, position, Depth { levels: 0 })
  }

  claim every included in groups[at].includes { covers_all_of(groups, at, included) }

  prove every included in groups[at].includes {
    every position: Size {
      every depth: Depth {
        if covers_within(groups, included, position, depth.levels) { covers(groups, at, position) }
      }
    }
  } by {
    prove covers_within(groups, included, position, max(depth.levels, 0))
    covers_at_depth(groups, at, position, Depth { levels: max(depth.levels, 0) + 1 })
  }
}

proof fn covers_at_depth(groups: [Group], at: Int, position: Size, depth: Depth) {
  require covers_within(groups, at, position, depth.levels)
  claim covers(groups, at, position)
}

// A search that has followed every inclusion has found every test.
proof fn nothing_is_missed(
  groups: [Group],
  visited: Set<Size>,
  covered: Set<Size>,
  from: Size,
  position: Size,
  levels: Int,
) {
  require visited.has(from), covers_within(groups, from, position, levels)
  require every at in visited { at < groups.size and covered.has_all(groups[at].tests) }
  require every at in visited {
    every included in groups[at].includes { visited.has(included) }
  }

  claim covered.has(position)
  decreases levels

  if levels > 0
      and groups[from].includes.first_where(
        next => covers_within(groups, next, position, levels - 1)
      ) is some(next) {
    nothing_is_missed(groups, visited, covered, next, position, levels - 1)
  }
}
