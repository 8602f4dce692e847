// Decides what one problem's merged set holds. It reads and writes nothing.
import ./coverage { Group }
import ./group_list { GroupList, Heading }
import ./numbering { Numbering, OldTest }
import ./pooling
import ./refusal { Refusal }
import ./regrouping

// `source` is the position of the author's folder on the command line, and the paths are below it.
pub data SourceFile { source: Size, path: Text, shown: Text }

pub data SourceTest { input: SourceFile, answer: SourceFile, contents: OldTest }

// What one author has for the problem. The groups refer to `tests` by position.
pub data Contribution {
  folder: Text,
  tests: List<SourceTest>,
  headings: List<Heading>,
  groups: List<Group>,
  left_out: List<Text> = [],  // code, documents and ignored files
}
  where headings.size == groups.size,
    every group in groups {
      every included in group.includes { included < groups.size }
    },
    every group in groups {
      every position in group.tests { position < tests.size }
    }

// `olds` has the tests of every contribution, in order. `notes` is what the operator should know.
pub type Merged {
  pub readonly olds: List<SourceTest>,
  pub readonly numbering: Numbering,
  pub readonly list: GroupList,
  pub readonly notes: List<Text>,
}
  claim @numbering.new_positions.size == @olds.size
  claim every position in @numbering.new_positions { position < @numbering.tests.size }
  claim every new_test in @numbering.tests { new_test.origin < @olds.size }
  claim every position in @list.examples { position < @numbering.tests.size }

  // Every old test leads to a new one that has both its input and its answer.
  claim every at, old_test in @olds {
    kept = @olds[@numbering.tests[@numbering.new_positions[at]].origin]
    kept.contents.input == old_test.contents.input
      and kept.contents.answer == old_test.contents.answer
  }

  // No input is there twice.
  claim every j, later in @numbering.tests {
    every earlier in @numbering.tests[..j] {
      @olds[earlier.origin].contents.input != @olds[later.origin].contents.input
    }
  }

  // The examples are just the inputs that no author hid.
  claim every position, new_test in @numbering.tests {
    @list.examples.has(position) == every old_test in @olds {
      old_test.contents.is_public
        or old_test.contents.input != @olds[new_test.origin].contents.input
    }
  }

pub spec fn all_tests(contributions: [Contribution]) -> [SourceTest] {
  contributions.flat_map(contribution => contribution.tests)
}

spec fn has_contradiction(tests: [SourceTest]) -> Bool {
  any a in tests {
    any b in tests {
      a.contents.input == b.contents.input and a.contents.answer != b.contents.answer
    }
  }
}

spec fn names_left_out(note: Str, contribution: Contribution) -> Bool {
  note
    == contribution.folder + ": left out, as no part of a test: " + contribution.left_out.join(", ")
}

pub fn merge(contributions: [Contribution]) -> Merged {
  // What Merged claims is about every test of every author.
  claim if succeeds { result.olds == all_tests(contributions) }

  // It stops for these reasons, and for no other.
  claim fails
    == (all_tests(contributions).is_empty()
      or has_contradiction(all_tests(contributions))
      or pooling.disagree_on_points(pooling.all_headings(contributions)))

  // There's one group for each name that the authors used, with the points that they gave it.
  claim if succeeds {
    pooling.sums_up(result.list.headings, pooling.all_headings(contributions))
  }

  // Each group covers just the inputs that its authors' groups of that name covered.
  claim if succeeds {
    result.list.groups.size == result.list.headings.size
      and every at, heading in result.list.headings {
        every position: Size {
          coverage.covers(result.list.groups, at, position)
            == (result.numbering.tests.get(position) is some(new_test)
              and pooling.was_in_group(
                contributions,
                heading.name_key(),
                result.olds[new_test.origin].contents.input,
              ))
        }
      }
  }

  // Whatever was left out of an author's folder is named in a note.
  claim if succeeds {
    every contribution in contributions {
      contribution.left_out.is_empty()
        or any note in result.notes { names_left_out(note, contribution) }
    }
  }

  olds = contributions.flat_map(contribution => copy contribution.tests)
  if olds.is_empty() { fail Refusal.of("there are no tests") }

  numbered = numbering.renumber(olds.map(old_test => old_test.contents)) catch _ {
    fail Refusal { reasons: describe_disputes(olds) }
  }

  headings = pooling.pool_headings(contributions)
  (old_groups, targets) = pooling.pool_groups(
    contributions,
    numbered.new_positions,
    headings,
    proof_only(numbered.tests.map(new_test => olds[new_test.origin].contents.input)),
  )
  list = GroupList {
    examples: public_positions(numbered),
    headings: headings.values(),
    groups: regrouping.regroup(old_groups, targets, headings.size),
  }

  notes = withdrawn_examples(olds, numbered)
    + written_out_inclusions(old_groups, targets, list)
    + ungrouped_tests(olds, numbered, list)
    + left_out_files(contributions)
    + unplanned_total(contributions, list.headings)
  Merged { olds, numbering: numbered, list, notes }
}

fn public_positions(numbered: Numbering) -> Set<Size> {
  claim every at: Size {
    result.has(at) == (at < numbered.tests.size and numbered.tests[at].is_public)
  }

  var positions = Set<Size>()
  for at, new_test in numbered.tests {
    if new_test.is_public { positions.add(at) }
  }

  positions
}

fn describe_disputes(olds: [SourceTest]) -> List<Text> {
  numbering.disputes(olds.map(old_test => old_test.contents)).map(dispute => {
    inputs = dispute.flat_map(side => side.map(at => olds[at].input.shown))
    answers = dispute.map(side => side.map(at => olds[at].answer.shown).join(" = "))
    "the input {inputs.join(" = ")} has different answers: {answers.join(" against ")}"
  })
}

fn withdrawn_examples(olds: [SourceTest], numbered: Numbering) -> List<Text> {
  var hidden_copies = Map<Size, Text>(), notes = List<Text>()
  for at, old_test in reverse olds {
    if not old_test.contents.is_public {
      hidden_copies[numbered.new_positions[at]] = old_test.input.shown
    }
  }

  for at, old_test in olds {
    if old_test.contents.is_public
        and hidden_copies.get(numbered.new_positions[at]) is some(hidden) {
      notes.push(
        "{old_test.input.shown} is no longer an example, since {hidden} is the same and is hidden"
      )
    }
  }

  notes
}

fn written_out_inclusions(old_groups: [Group], targets: [Size], list: GroupList) -> List<Text> {
  var notes = Set<Text>()
  for at, group in old_groups {
    for included in group.includes {
      if list.groups[targets[at]].includes.has(targets[included]) { continue }
      outer = list.headings[targets[at]].name
      inner = list.headings[targets[included]].name
      notes.add(
        "{outer} now lists the tests that it had from {inner}, since @{inner} would add others"
      )
    }
  }

  notes.keys()
}

// Only matters in a problem that's scored by groups, where such a test counts for nothing.
fn ungrouped_tests(olds: [SourceTest], numbered: Numbering, list: GroupList) -> List<Text> {
  var notes = List<Text>()
  if list.groups.is_empty() { return notes }
  for at, new_test in numbered.tests {
    if not new_test.is_public and not list.groups.any(group => group.tests.has(at)) {
      notes.push("{olds[new_test.origin].input.shown} is hidden and in no group")
    }
  }

  notes
}

fn left_out_files(contributions: [Contribution]) -> List<Text> {
  claim every contribution in contributions {
    contribution.left_out.is_empty() or any note in result { names_left_out(note, contribution) }
  }

  contributions.filter_map(contribution => {
    if contribution.left_out.is_empty() { return none }
    "{contribution.folder}: left out, as no part of a test: {contribution.left_out.join(", ")}"
  })
}

// Authors who each share out the points under their own names make a total that nobody chose.
fn unplanned_total(contributions: [Contribution], headings: [Heading]) -> List<Text> {
  scored = Set.of(headings.filter(heading => heading.worth() > 0).map(heading => heading.key()))
  is_planned = contributions.any(contribution => {
    Set.of(contribution.headings.map(heading => heading.key())).has_all(scored)
  })

  if scored.is_empty() or is_planned { return [] }

  total = headings.sum(heading => i128(heading.worth()))
  ["the groups are worth {total} points in all, and no author has them all"]
}
