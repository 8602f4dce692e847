// Pairs the files in one author's folder for a problem into tests.
import ./names
import ./refusal { Refusal }

// The paths are relative to the folder.
pub data Pair { name: Text, input: Text, answer: Text }

// The pairs are in the order of their names. Each path is in one pair, or is an accessory.
pub data Pairing { pairs: List<Pair>, accessories: List<Text> }

type Candidates { inputs: List<Text> = [], answers: List<Text> = [] }

pub fn pair_files(paths: [Text]) -> Pairing {
  // No file is passed over.
  claim if succeeds {
    every path in paths {
      result.accessories.has(path)
        or any pair in result.pairs { pair.input == path or pair.answer == path }
    }
  }

  // Only code and documents are left out.
  claim if succeeds {
    every path in result.accessories { names.classify(path) == :accessory }
  }

  // A pair's files were given, and are the input and the answer of one name.
  claim if succeeds {
    every pair in result.pairs {
      paths.has(pair.input)
        and names.classify(pair.input) == :test_file(:input, pair.name)
        and paths.has(pair.answer)
        and names.classify(pair.answer) == :test_file(:answer, pair.name)
    }
  }

  claim if succeeds { result.pairs.all_distinct(pair => pair.name) }

  var by_name = Map<Text, Candidates>(), accessories = List<Text>(), reasons = List<Text>()
  for at, path in paths {
    invariant every name, found in by_name {
      (every input in found.inputs {
        paths.has(input) and names.classify(input) == :test_file(:input, name)
      })
        and every answer in found.answers {
          paths.has(answer) and names.classify(answer) == :test_file(:answer, name)
        }
    }

    invariant if reasons.is_empty() {
      every done in paths[..at] {
        accessories.has(done)
          or any _, found in by_name { found.inputs.has(done) or found.answers.has(done) }
      }
    }

    match names.classify(path) {
      :test_file(:input, name) => by_name.get_or_insert(name, Candidates {}).inputs.push(path)
      :test_file(:answer, name) => by_name.get_or_insert(name, Candidates {}).answers.push(path)
      :accessory => accessories.push(path)
      :unknown => reasons.push("can't tell whether {path} is an input or an answer")
    }
  }

  var pairs = List<Pair>()
  test_names = by_name.keys().sorted_by(key => names.sort_key(key))
  spec had_reasons = not reasons.is_empty()
  for at, name in test_names {
    invariant if reasons.is_empty() {
      not had_reasons and pairs.size == at and every k in 0..at {
        pairs[k].name == test_names[k]
          and by_name.get(test_names[k]) is some(found)
          and found.inputs == [pairs[k].input]
          and found.answers == [pairs[k].answer]
      }
    }

    found = by_name[name]
    match (found.inputs[..], found.answers[..]) {
      ([input], [answer]) => pairs.push(Pair { name, input, answer })
      ([input], []) => reasons.push("the input {input} has no answer")
      ([], [answer]) => reasons.push("the answer {answer} has no input")
      else => reasons.push(
        "test {name} needs one input and one answer, but has the inputs [{found.inputs.join(", ")}]"
          + " and the answers [{found.answers.join(", ")}]"
      )
    }
  }

  if not reasons.is_empty() { fail Refusal { reasons } }
  Pairing { pairs, accessories }
}
