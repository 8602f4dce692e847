// Pairs the files in one author's folder for a problem into tests.
import ./names
import ./refusal { Refusal }

// The paths are relative to the folder.
pub data Pair { name: Text, input: Text, answer: Text }

// The pairs are in the order of their names. Each path is in one pair, or is an accessory.
pub data Pairing { pairs: List<Pair>, accessories: List<Text> }

type Candidates { inputs: List<Text> = [], answers: List<Text> = [] }

pub fn pair_files(paths: [Text]) -> Pairing {
  var by_name = Map<Text, Candidates>(), accessories = List<Text>(), reasons = List<Text>()
  for path in paths {
    match names.classify(path) {
      :test_file(:input, name) => by_name.get_or_insert(name, Candidates {}).inputs.push(path)
      :test_file(:answer, name) => by_name.get_or_insert(name, Candidates {}).answers.push(path)
      :accessory => accessories.push(path)
      :unknown => reasons.push("can't tell whether {path} is an input or an answer")
    }
  }

  var pairs = List<Pair>()
  for name in by_name.keys().sorted_by(key => names.sort_key(key)) {
    found = by_name[name]
    match (found.inputs[..], found.answers[..]) {
      ([input], [answer]) => pairs.push(Pair { name, input, answer })
      ([input], []) => reasons.push("the input {input} has no answer")
      ([], [answer]) => reasons.push("the answer {answer} has no input")
      else => reasons.push(
        "test {name} needs one input and one answer, but has the inputs [{found.inputs.join(", ")}]"
          + " and the answers [{found.answers.join(", ")}]"
      )
    }
  }

  if not reasons.is_empty() { fail Refusal { reasons } }
  Pairing { pairs, accessories }
}
