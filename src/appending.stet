// Adds one author's groups to a list of others', without changing what any of them covers.
import ./coverage { Depth, Group, covers, covers_within, has_tests_below, is_well_formed }

// `positions` has the new position of each of the author's tests.
pub fn append_groups(edit groups: List<Group>, own: [Group], positions: [Size]) {
  proved require is_well_formed(groups) and is_well_formed(own)
  proved require has_tests_below(own, positions.size)
  claim groups.size == old groups.size + own.size and is_well_formed(groups)
  claim every at in 0..old groups.size {
    every position: Size {
      covers(groups, at, position) == covers(old groups, at, position)
    }
  }

  claim every at in 0..own.size {
    every position: Size {
      covers(groups, old groups.size + at, position) == covers_as(own, at, positions, position)
    }
  }

  spec before = groups
  first = groups.size
  groups.append(own.map(group => Group {
    tests: Set.of(group.tests.map(at => positions[at])),
    includes: group.includes.map(at => Size(first + at)),
  }))

  prove is_moved(groups, first, own, positions)
  prove every at in 0..first {
    every position: Size {
      every depth: Depth {
        covers_within(groups, at, position, depth.levels)
          == covers_within(before, at, position, depth.levels)
      }
    }
  } by {
    earlier_are_kept(before, groups, at, position, depth.levels)
  }

  prove every at in 0..own.size {
    every position: Size {
      every depth: Depth {
        if covers_within(groups, first + at, position, depth.levels) {
          covers_as(own, at, positions, position)
        }
      }
    }
  } by {
    nothing_is_gained(groups, first, own, positions, at, position, depth.levels)
  }

  prove every at in 0..own.size {
    every index in 0..positions.size {
      every depth: Depth {
        if covers_within(own, at, index, depth.levels) {
          covers(groups, first + at, positions[index])
        }
      }
    }
  } by {
    nothing_is_lost(groups, first, own, positions, at, index, depth.levels)
  }
}

// Whether the author's group covers a test that now has this position.
pub spec fn covers_as(own: [Group], at: Int, positions: [Size], position: Size) -> Bool {
  any index in 0..positions.size { positions[index] == position and covers(own, at, index) }
}

// The rest is the proof of `append_groups`.

spec fn is_moved(groups: [Group], first: Int, own: [Group], positions: [Size]) -> Bool {
  first >= 0 and groups.size == first + own.size and every at in 0..own.size {
    is_moved_group(groups[first + at], first, own[at], positions)
  }
}

spec fn is_moved_group(moved: Group, first: Int, group: Group, positions: [Size]) -> Bool {
  moved.includes.size == group.includes.size
    and (every k in 0..group.includes.size { moved.includes[k] == first + group.includes[k] })
    and (every index in group.tests {
      index < positions.size and moved.tests.has(positions[index])
    })
    and every position in moved.tests {
      any index in 0..positions.size { group.tests.has(index) and positions[index] == position }
    }
}

proof fn earlier_are_kept(before: [Group], groups: [Group], at: Int, position: Size, levels: Int) {
  require is_well_formed(before), 0 <= at < before.size <= groups.size
  require every k in 0..before.size { identical(groups[k], before[k]) }
  claim covers_within(groups, at, position, levels) == covers_within(before, at, position, levels)
  decreases levels

  if levels > 0 {
    prove every next in before[at].includes {
      covers_within(groups, next, position, levels - 1)
        == covers_within(before, next, position, levels - 1)
    } by {
      earlier_are_kept(before, groups, next, position, levels - 1)
    }
  }
}

proof fn nothing_is_gained(
  groups: [Group],
  first: Int,
  own: [Group],
  positions: [Size],
  at: Int,
  position: Size,
  levels: Int,
) {
  require is_well_formed(own), is_moved(groups, first, own, positions), 0 <= at < own.size
  require covers_within(groups, first + at, position, levels)
  claim covers_as(own, at, positions, position)
  decreases levels

  coverage.covers_its_parts(own, at)
  step = groups[first + at].includes.find_where(
    next => covers_within(groups, next, position, levels - 1)
  )
  if levels > 0 and step is some(k) {
    nothing_is_gained(groups, first, own, positions, own[at].includes[k], position, levels - 1)
  }
}

proof fn nothing_is_lost(
  groups: [Group],
  first: Int,
  own: [Group],
  positions: [Size],
  at: Int,
  index: Size,
  levels: Int,
) {
  require is_moved(groups, first, own, positions), index < positions.size
  require covers_within(own, at, index, levels)
  claim covers(groups, first + at, positions[index])
  decreases levels

  coverage.covers_its_parts(groups, first + at)
  step = own[at].includes.find_where(next => covers_within(own, next, index, levels - 1))
  if levels > 0 and step is some(k) {
    nothing_is_lost(groups, first, own, positions, own[at].includes[k], index, levels - 1)
  }
}
