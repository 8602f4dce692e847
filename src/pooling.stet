// Matches the authors' groups by name, and puts them all in one list for `regroup`.
import ./appending
import ./coverage { Group }
import ./group_list { Heading }
import ./merge { Contribution }
import ./refusal { Refusal }
import ./regrouping

pub spec fn all_headings(contributions: [Contribution]) -> [Heading] {
  contributions.flat_map(contribution => contribution.headings)
}

pub spec fn disagree_on_points(headings: [Heading]) -> Bool {
  any a in headings {
    any b in headings {
      a.name_key() == b.name_key() and a.points is some(x) and b.points is some(y) and x != y
    }
  }
}

// Whether `pooled` has each of these groups once and no other, with the points that it was given.
pub spec fn sums_up(pooled: [Heading], given: [Heading]) -> Bool {
  pooled.all_distinct(heading => heading.name_key())
    and (every heading in given {
      any kept in pooled {
        kept.name_key() == heading.name_key()
          and (heading.points is none or kept.points == heading.points)
      }
    })
    and every kept in pooled {
      any heading in given {
        kept.name_key() == heading.name_key() and kept.points == heading.points
      }
    }
}

// Returns the merged headings by key. A group has its first spelling, and the points that its
// authors agree on. An author may leave the points to the others.
pub fn pool_headings(contributions: [Contribution]) -> Map<Text, Heading> {
  claim fails == disagree_on_points(all_headings(contributions))
  claim if succeeds { sums_up(result.values(), all_headings(contributions)) }
  claim if succeeds {
    every key, heading in result { heading.name_key() == key }
  }

  var headings = Map<Text, Heading>(), set_by = Map<Text, Text>(), reasons = List<Text>()
  spec var seen: [Heading] = []
  for at, contribution in contributions {
    invariant seen == all_headings(contributions[..at])
    invariant is_pooled(headings, seen)
    invariant reasons.is_empty() == has_all_points(headings, seen)

    for done, heading in contribution.headings {
      invariant seen == all_headings(contributions[..at]) + contribution.headings[..done]
      invariant is_pooled(headings, seen)
      invariant reasons.is_empty() == has_all_points(headings, seen)

      spec seen = seen + [heading]
      key = heading.key()
      edit pooled = headings.get_or_insert(key, heading)
      points = heading.points else continue
      agreed = pooled.points else points
      first_folder = set_by.get_or_insert(key, contribution.folder)
      pooled.points = agreed
      if points != agreed {
        reasons.push(
          "the group {pooled.name} is worth {agreed} in {first_folder}, but {points} in {contribution.folder}"
        )
      }
    }
  }

  if not reasons.is_empty() { fail Refusal { reasons } }
  headings
}

// Puts every author's groups in one list, with the tests' new positions, and says which heading
// each comes under.
pub fn pool_groups(
  contributions: [Contribution],
  new_positions: [Size],
  headings: Map<Text, Heading>,
) -> (List<Group>, List<Size>) {
  claim regrouping.fits(result.0, result.1, headings.size)

  keys = headings.keys()
  var groups = List<Group>(), targets = List<Size>(), first_test = 0
  for contribution in contributions {
    positions = new_positions[first_test..first_test + contribution.tests.size]
    first_test += contribution.tests.size
    appending.append_groups(edit groups, contribution.groups, positions)
    targets.append(contribution.headings.map(heading => {
      keys.find(heading.key()) else panic("every heading was pooled")
    }))
  }

  (groups, targets)
}

// The rest is for the proofs.

spec fn is_pooled(pooled: Map<Text, Heading>, seen: [Heading]) -> Bool {
  (every heading in seen {
    any key, kept in pooled {
      key == heading.name_key() and (heading.points is none or kept.points is not none)
    }
  })
    and every key, kept in pooled {
      kept.name_key() == key
        and any heading in seen { heading.name_key() == key and heading.points == kept.points }
    }
}

spec fn has_all_points(pooled: Map<Text, Heading>, seen: [Heading]) -> Bool {
  every heading in seen {
    every key, kept in pooled {
      if key == heading.name_key() { heading.points is none or kept.points == heading.points }
    }
  }
}
