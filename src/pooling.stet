// Matches the authors' groups by name, and puts them all in one list for `regroup`.
import ./appending
import ./coverage { Group, covers }
import ./fingerprint { Fingerprint }
import ./group_list { Heading }
import ./merge { Contribution, SourceTest }
import ./refusal { Refusal }
import ./regrouping

pub spec fn all_headings(contributions: [Contribution]) -> [Heading] {
  contributions.flat_map(contribution => contribution.headings)
}

pub spec fn disagree_on_points(headings: [Heading]) -> Bool {
  any a in headings {
    any b in headings {
      a.name_key() == b.name_key() and a.points is some(x) and b.points is some(y) and x != y
    }
  }
}

// Whether `pooled` has each of these groups once and no other, with the points that it was given.
pub spec fn sums_up(pooled: [Heading], given: [Heading]) -> Bool {
  pooled.all_distinct(heading => heading.name_key())
    and (every heading in given {
      any kept in pooled {
        kept.name_key() == heading.name_key()
          and (heading.points is none or kept.points == heading.points)
      }
    })
    and every kept in pooled {
      any heading in given {
        kept.name_key() == heading.name_key() and kept.points == heading.points
      }
    }
}

// Whether any author's group of this name covered a test with this input.
pub spec fn was_in_group(contributions: [Contribution], key: [u8], input: Fingerprint) -> Bool {
  any contribution in contributions { has_in_group(contribution, key, input) }
}

spec fn has_in_group(contribution: Contribution, key: [u8], input: Fingerprint) -> Bool {
  any at in 0..contribution.headings.size {
    contribution.headings[at].name_key() == key and any index in 0..contribution.tests.size {
      contribution.tests[index].contents.input == input and covers(contribution.groups, at, index)
    }
  }
}

// Returns the merged headings by key. A group has its first spelling, and the points that its
// authors agree on. An author may leave the points to the others.
pub fn pool_headings(contributions: [Contribution]) -> Map<Text, Heading> {
  claim fails == disagree_on_points(all_headings(contributions))
  claim if succeeds { sums_up(result.values(), all_headings(contributions)) }
  claim if succeeds {
    every key, heading in result { heading.name_key() == key }
  }

  var headings = Map<Text, Heading>(), set_by = Map<Text, Text>(), reasons = List<Text>()
  spec var seen: [Heading] = []
  for at, contribution in contributions {
    invariant seen == all_headings(contributions[..at])
    invariant is_pooled(headings, seen)
    invariant reasons.is_empty() == has_all_points(headings, seen)

    for done, heading in contribution.headings {
      invariant seen == all_headings(contributions[..at]) + contribution.headings[..done]
      invariant is_pooled(headings, seen)
      invariant reasons.is_empty() == has_all_points(headings, seen)

      spec seen = seen + [heading]
      key = heading.key()
      edit pooled = headings.get_or_insert(key, heading)
      points = heading.points else continue
      agreed = pooled.points else points
      first_folder = set_by.get_or_insert(key, contribution.folder)
      pooled.points = agreed
      if points != agreed {
        reasons.push(
          "the group {pooled.name} is worth {agreed} in {first_folder}, but {points} in {contribution.folder}"
        )
      }
    }
  }

  if not reasons.is_empty() { fail Refusal { reasons } }
  headings
}

// Puts every author's groups in one list, with the tests' new positions, and says which heading
// each comes under. `inputs` has the input at each new position.
pub fn pool_groups(
  contributions: [Contribution],
  new_positions: [Size],
  headings: Map<Text, Heading>,
  inputs: ProofOnly<List<Fingerprint>>,
) -> (List<Group>, List<Size>) {
  proved require leads_to(merge.all_tests(contributions), new_positions, inputs)
  proved require inputs.all_distinct(input => input)
  claim regrouping.fits(result.0, result.1, headings.size)
  claim every target, entry in headings.entry_list() {
    every position: Size {
      regrouping.was_covered(result.0, result.1, target, position)
        == (position < inputs.size and was_in_group(contributions, entry.key, inputs[position]))
    }
  }

  keys = headings.keys()
  var groups = List<Group>(), targets = List<Size>(), first_test = 0
  for at, contribution in contributions {
    invariant first_test == merge.all_tests(contributions[..at]).size

    // The claim holds of the authors so far.
    invariant every target in 0..keys.size {
      every position: Size {
        regrouping.was_covered(groups, targets, target, position)
          == (position < inputs.size
            and was_in_group(contributions[..at], keys[target], inputs[position]))
      }
    }

    positions = new_positions[first_test..first_test + contribution.tests.size]
    first_test += contribution.tests.size
    proof has_its_place(contributions, at)
    pool_one(edit groups, edit targets, contribution, positions, keys, inputs)
  }

  (groups, targets)
}

fn pool_one(
  edit groups: List<Group>,
  edit targets: List<Size>,
  contribution: Contribution,
  positions: [Size],
  keys: [Text],
  inputs: ProofOnly<List<Fingerprint>>,
) {
  proved require regrouping.fits(groups, targets, keys.size) and keys.all_distinct(key => key)
  proved require leads_to(contribution.tests, positions, inputs)
  proved require inputs.all_distinct(input => input)
  claim regrouping.fits(groups, targets, keys.size)
  claim every target in 0..keys.size {
    every position: Size {
      regrouping.was_covered(groups, targets, target, position)
        == (regrouping.was_covered(old groups, old targets, target, position)
          or (position < inputs.size
            and has_in_group(contribution, keys[target], inputs[position])))
    }
  }

  appending.append_groups(edit groups, contribution.groups, positions)
  targets.append(contribution.headings.map(heading => {
    keys.find(heading.key()) else panic("every heading was pooled")
  }))
}

// The rest is for the proofs.

spec fn is_pooled(pooled: Map<Text, Heading>, seen: [Heading]) -> Bool {
  (every heading in seen {
    any key, kept in pooled {
      key == heading.name_key() and (heading.points is none or kept.points is not none)
    }
  })
    and every key, kept in pooled {
      kept.name_key() == key
        and any heading in seen { heading.name_key() == key and heading.points == kept.points }
    }
}

spec fn has_all_points(pooled: Map<Text, Heading>, seen: [Heading]) -> Bool {
  every heading in seen {
    every key, kept in pooled {
      if key == heading.name_key() { heading.points is none or kept.points == heading.points }
    }
  }
}

spec fn leads_to(tests: [SourceTest], positions: [Size], inputs: [Fingerprint]) -> Bool {
  positions.size == tests.size and every at in 0..tests.size {
    positions[at] < inputs.size and inputs[positions[at]] == tests[at].contents.input
  }
}

// An author's tests come just after those of the earlier authors.
proof fn has_its_place(contributions: [Contribution], at: Int) {
  require 0 <= at < contributions.size

  spec first = merge.all_tests(contributions[..at]).size
  spec own = contributions[at].tests
  claim merge.all_tests(contributions[..at + 1]).size == first + own.size
  claim first + own.size <= merge.all_tests(contributions).size
  claim every k in 0..own.size { merge.all_tests(contributions)[first + k] == own[k] }
}
