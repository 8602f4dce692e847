// A plain model of the spec, which the scenes compare whole runs with. It uses none of the
// program's code. There are few inputs and groups, so that the authors often overlap.
import io
import server/scenarios { CommandResult, main_host, read_file, write_file }

type Input = Int where 0 <= it < 5
type Few<T> = List<T> where it.size <= 4

table GroupName | points: Int {
  small         | 0
  medium        | 30
  large         | 70
}

table Ending | text: Str {
  lf         | "\n"
  crlf       | "\r\n"
  cr         | "\r"
}

// What comes before a test's number. These are in the order in which their tests are numbered.
table Series | folder: Str  | word: Str {
  plain      | ""           | ""
  big        | ""           | "big_"
  bigger     | "bigger/"    | ""
  nested     | "예제/more/" | "big."
}

// What's around a test's word and number in the paths of its files.
table Habit | digits: Int | before_input: Str | after_input: Str | before_answer: Str
    | after_answer: Str {
  extension  | 1 | ""       | ".in"        | ""        | ".out"
  capitals   | 3 | ""       | ".INP"       | ""        | ".Ans.txt"
  prefix     | 1 | "input_" | ".txt"       | "output_" | ".txt"
  korean     | 1 | "입력_"  | ".txt"       | "정답_"   | ".txt"
  folders    | 2 | "in/"    | ".txt"       | "out/"    | ".txt"
  polygon    | 2 | ""       | ""           | ""        | ".a"
  own_folder | 1 | ""       | "/input.txt" | ""        | "/output.txt"
}

// How an author names tests in groups.txt. Where a pattern doesn't fit, the test's name is used.
type Style = names | input_files | answer_files | ranges | patterns

// Most draws agree with the other authors, so that most problems are merged.
type Draw = Int where 0 <= it < 16
fn is_slip(draw: Draw) -> Bool { draw == 11 }

data Case {
  input: Input,
  answer: Draw,
  ending: Ending,
  series: Series,
  habit: Habit,
  is_public: Bool,
  groups: Few<GroupName>,
}

data Author {
  cases: Few<Case>,
  inclusions: Few<(GroupName, GroupName)>,
  scored: Few<GroupName>,
  points: Draw,
  packing: Draw,    // With a slip, the author also sends an archive.
  documents: Draw,  // With a slip, the documents in the folders in/ and out/ have one name.
  style: Style,
  uses_capitals: Bool,
  starts_with_large: Bool,
  writes_empty_lines: Bool,
}

pub type Problem { kim: Author, lee: Author, park: Author }

// A case as it's written. The paths are below the author's folder for the problem.
data Written { case: Case, number: Int, input_path: Text, answer_path: Text }

fn Case.input_text(self) -> Text { "input{@ending.text}{@input}{@ending.text}" }

fn Case.answer_text(self) -> Text {
  "answer{@ending.text}{@input}{if is_slip(@answer) { " " } else { "" }}"
}

// Each series starts at 9, so that its order as text isn't its order as numbers.
fn Author.written(self) -> List<Written> {
  var all = List<Written>()
  for series in Series.all {
    for at, case in @cases.filter(case => case.series == series) {
      habit = case.habit
      stem = "{series.word}{(9 + at).zero_pad(habit.digits)}"
      all.push(Written {
        case,
        number: 9 + at,
        input_path: "{series.folder}{habit.before_input}{stem}{habit.after_input}",
        answer_path: "{series.folder}{habit.before_answer}{stem}{habit.after_answer}",
      })
    }
  }

  all
}

// Writes the words of groups.txt that stand for just the chosen cases.
fn Author.words_for(self, is_chosen: fn(Case) -> Bool) -> Text {
  if @style is :patterns and @cases.all(is_chosen) { return " *" }

  var text = ""
  for written in @written().filter(written => is_chosen(written.case)) {
    series = written.case.series
    start = "{series.folder}{series.word}"
    peers = @cases.filter(case => case.series == series)
    later = peers[written.number - 8..]
    last = written.number + (later.find_where(case => not is_chosen(case)) else later.size)
    text.add(match @style {
      :input_files => " {written.input_path}"
      :answer_files => " {written.answer_path}"
      :ranges if written.number > 9 and is_chosen(peers[written.number - 10]) => ""
      :ranges => " {start}{written.number}..{last}"
      :patterns if start != "" and peers.all(is_chosen) => " {start}*"
      :names | :patterns => " {start}{written.number}"
    })
  }

  text
}

// The groups that the author's list defines, in its order.
fn Author.defined(self) -> List<GroupName> {
  used = GroupName.all.filter(group => {
    @writes_empty_lines
      or @scored.has(group)
      or @cases.any(case => case.groups.has(group))
      or @inclusions.any(((outer, inner)) => outer == group or inner == group)
  })

  if @starts_with_large { used.reversed() } else { used }
}

fn Author.spelling(self, group: GroupName) -> Text {
  if @uses_capitals { group.name.upper_ascii() } else { group.name }
}

fn Author.points_for(self, group: GroupName) -> Int? {
  if not @scored.has(group) { return none }
  if is_slip(@points) { group.points + 1 } else { group.points }
}

fn heading(name: Str, points: Int?) -> Text { "group {name}{points.map(n => " {n}") else ""}" }

fn Author.write(self, folder: Str) {
  write_file("{folder}/.keep", "")
  write_file("{folder}.{if is_slip(@packing) { "zip" } else { "pdf" }}", "")
  write_file("{folder}/in/3.html", "")
  write_file("{folder}/out/{if is_slip(@documents) { 3 } else { 4 }}.html", "")
  for written in @written() {
    write_file("{folder}/{written.input_path}", written.case.input_text())
    write_file("{folder}/{written.answer_path}", written.case.answer_text())
  }

  var list = ""
  if @writes_empty_lines or @cases.any(case => case.is_public) {
    list.add("examples:{@words_for(case => case.is_public)}\n")
  }

  for group in @defined() {
    list.add(heading(@spelling(group), @points_for(group)))
    list.add(":{@words_for(case => case.groups.has(group))}")
    for (outer, inner) in @inclusions {
      if outer == group { list.add(" @{inner.name}") }
    }

    list.add("\n")
  }

  if not list.is_empty() { write_file("{folder}/groups.txt", list) }
}

// A group list in plain terms: pairs of a group and an input, and of a group and one it includes.
data Groups { members: List<(Text, Int)> = [], inclusions: List<(Text, Text)> = [] }

fn Groups.covered(self) -> Set<(Text, Int)> {
  var covered = Set.of(@members)
  for _ in GroupName.all {
    for (outer, inner) in @inclusions {
      for (group, input) in covered.keys() {
        if group == inner { covered.add((outer, input)) }
      }
    }
  }

  covered
}

fn Author.groups(self) -> Groups {
  Groups {
    members: @cases.flat_map(case => case.groups.map(group => (Text(group.name), Int(case.input)))),
    inclusions: @inclusions.map(((outer, inner)) => (Text(outer.name), Text(inner.name))),
  }
}

// Reads a merged list without the program's parser. The examples are returned as a group.
fn read_merged_groups(list: Str, inputs: [Int]) -> Groups {
  var groups = Groups {}
  for line in list.lower_ascii().lines() {
    (head, members) = line.trim_prefix("group ").cut(':')
    (group, _) = head.cut(' ')
    for word in (members else panic("a line has no colon")).words() {
      if word.strip_prefix("@") is some(inner) {
        groups.inclusions.push((Text(group), Text(inner)))
        continue
      }

      ends = word.split_text("..").map(end => end.to_int() else panic("not a number"))
      for number in ends[0]..=ends[ends.size - 1] {
        groups.members.push((Text(group), inputs[number - 1]))
      }
    }
  }

  groups
}

fn Problem.authors(self) -> List<(Text, Author)> { [("kim", @kim), ("lee", @lee), ("park", @park)] }

// In the order in which they're numbered.
fn Problem.cases(self) -> List<Case> {
  @authors().flat_map(((_, author)) => author.written().map(written => written.case))
}

fn Problem.is_example(self, input: Int) -> Bool {
  @cases().all(case => case.input != input or case.is_public)
}

fn Problem.points_for(self, group: GroupName) -> List<Int> {
  @authors().filter_map(((_, author)) => author.points_for(group))
}

fn Problem.first_spelling(self, group: GroupName) -> Text {
  for (_, author) in @authors() {
    if author.defined().has(group) { return author.spelling(group) }
  }

  panic("nobody has the group")
}

pub fn Problem.write(self, name: Str) {
  for (source, author) in @authors() { author.write("{source}/{name}") }
}

// What the report has to say, if the problem is stopped.
fn Problem.reasons_to_stop(self, name: Str) -> List<Text> {
  var left_out = List<Text>()
  for (source, author) in @authors() {
    if is_slip(author.packing) { left_out.push("  {source}/{name}.zip may have tests") }
    if is_slip(author.documents) { left_out.push("  {source}/{name}: in/3.html and out/3.html") }
  }

  if not left_out.is_empty() { return left_out }
  if @cases().is_empty() { return ["there are no tests"] }
  if @cases()
      .any(a => @cases().any(b => a.input == b.input and is_slip(a.answer) != is_slip(b.answer))) {
    return ["has different answers"]
  }

  GroupName.all.filter(group => Set.of(@points_for(group)).size > 1).map(group => {
    "the group {@first_spelling(group)} is worth {@points_for(group)[0]} in"
  })
}

// For a run that merged the sources kim, lee and park into out. Returns whether it's merged.
pub fn Problem.expect_outcome(self, name: Str, result: CommandResult) -> Bool {
  reasons = @reasons_to_stop(name)
  is_merged = reasons.is_empty()
  expect result.stderr.lines().has("{name}: stopped") != is_merged
  expect result.stdout.lines().any(line => line.starts_with("{name}: merged")) == is_merged
  expect reasons.all(reason => result.stderr.contains(reason))
  if is_merged {
    @expect_saved(name)
    @expect_total(name, result.stdout.lines())
  }

  is_merged
}

fn Problem.expect_total(self, name: Str, lines: [Str]) {
  first = lines.find_where(line => line.starts_with("{name}: ")) else panic("it was merged")
  after = lines[first + 1..]
  notes = after[..after.find_where(line => not line.starts_with("  ")) else after.size]

  scored = GroupName.all.filter(group => @points_for(group).any(points => points > 0))
  if @authors().any(((_, author)) => scored.all(group => author.defined().has(group))) {
    expect not notes.any(note => note.contains("points"))
  } else {
    total = scored.sum(group => @points_for(group)[0])
    expect notes.last()
      == "  the groups are worth {total} points in all, and no author has them all"
  }
}

fn Problem.expect_saved(self, name: Str) {
  var inputs = List<Int>(), covered = Set<(Text, Int)>()
  for case in @cases() {
    if inputs.has(case.input) { continue }
    inputs.push(case.input)
    expect read_file("out/{name}/0{inputs.size}.in") == case.input_text()
    expect read_file("out/{name}/0{inputs.size}.out") == case.answer_text()
    if @is_example(case.input) { covered.add(("examples", case.input)) }
  }

  expect main_host().run_function(() => io.list_names("out/{name}")).size == 2 * inputs.size + 2

  for (_, author) in @authors() { covered.add_all(author.groups().covered()) }
  list = read_file("out/{name}/groups.txt") else panic("the list is missing")
  expect read_merged_groups(list, inputs).covered() == covered

  var headings: List<Text> = ["examples"]
  for group in @authors().flat_map(((_, author)) => author.defined()) {
    headings.push_unique(
      heading(@first_spelling(group), @points_for(group).get(0).map(n => Int(n)))
    )
  }

  expect list.lines().map(line => Text(line.cut(':').0)) == headings

  var rows = "old_input,old_answer,new_test,visibility\n"
  for (source, author) in @authors() {
    for written in author.written() {
      number = (inputs.find(written.case.input) else panic("every input is listed")) + 1
      visibility = if @is_example(written.case.input) { "public" } else { "hidden" }
      paths = "{source}/{name}/{written.input_path},{source}/{name}/{written.answer_path}"
      rows.add("{paths},0{number},{visibility}\n")
    }
  }

  expect read_file("out/{name}/renumbering.csv") == rows
}

// This is the model of --ignore.

// The pattern is `start*end`. The last two may also fit a test's files or the group list.
table Wildcard | start: Str | end: Str {
  notes        | "NOTES"    | ""
  descriptions | ""         | ".desc"
  backups      | ""         | "~"
  program      | "a."       | "out"
  pages        | ""         | ".html"
  list         | "groups"   | ".txt"
  texts        | ""         | ".txt"
  tenth        | "10"       | ""
}

// Each stops its problem unless it's ignored, which a list can't be, and is mostly given a pattern.
table Litter | path: Str        | wildcard: Wildcard {
  notes      | "old/Notes.txt"  | :notes
  about      | "9.desc"         | :descriptions
  backup     | "in/09.txt~"     | :backups
  program    | "a.out"          | :program
  list       | "old/Groups.txt" | :list
}

data Dropping { author: Draw, litter: Litter, pattern: Draw }

pub type Littered { problem: Problem, droppings: Few<Dropping>, others: Few<Wildcard> }

fn Littered.wildcards(self) -> List<Wildcard> {
  @droppings
      .filter(dropping => not is_slip(dropping.pattern))
      .map(dropping => dropping.litter.wildcard)
    + @others
}

pub fn Littered.options(self) -> Text {
  @wildcards().map(wildcard => "--ignore '{wildcard.start}*{wildcard.end}'").join(" ")
}

fn Littered.fits(self, path: Str) -> Bool {
  name = (path.cut_last('/').1 else path).lower_ascii()
  if name == "groups.txt" { return false }

  @wildcards().any(wildcard => {
    name.strip_prefix(wildcard.start.lower_ascii()) is some(rest) and rest.ends_with(wildcard.end)
  })
}

fn Littered.litter_of(self, author: Int) -> List<Text> {
  theirs = @droppings.filter(dropping => dropping.author % 3 == author)
  Set.of(theirs.map(dropping => Text(dropping.litter.path))).keys()
}

// The problem is called p.
pub fn Littered.write(self) {
  @problem.write("p")
  for at, (source, _) in @problem.authors() {
    for path in @litter_of(at) { write_file("{source}/p/{path}", "litter") }
  }
}

pub fn Littered.expect_outcome(self, result: CommandResult) -> Bool {
  var to_blame = List<Text>(), notes = List<Text>()
  for at, (source, author) in @problem.authors() {
    test_files = author.written().flat_map(written => [written.input_path, written.answer_path])
    to_blame.append(test_files.filter(path => @fits(path)))
    to_blame.append(@litter_of(at).filter(path => not @fits(path)))

    left_out = @litter_of(at) + ["in/3.html", "out/4.html"]
    notes.push("  {source}/p: left out, as no part of a test: {left_out.sorted().join(", ")}")
  }

  if not to_blame.is_empty() {
    expect result.stdout.is_empty() and to_blame.all(path => result.stderr.contains(path))
    return false
  }

  if not @problem.expect_outcome("p", result) { return false }

  expect result.stdout.lines().filter(line => line.contains("left out")).map(line => Text(line))
    == notes
  true
}

// The rest is the model of --translate. It goes by each test's input, and never reads a table.

type Verdict = unjudged | passed | passed_too | wrong | late

fn Verdict.cell(self) -> Text {
  match self {
    :unjudged => ""
    :passed | :passed_too => "AC"
    :wrong => "WA"
    :late => "TLE"
  }
}

// A submission mostly keeps to one problem. With a slip, a row is about the other one.
pub type Judging { submission: Input, problem: Draw, old_test: u8, verdict: Verdict }

// A row of the results. Its further cell is its line. `input` is none if it leads to no test.
data Judged { line: Int, submission: Int, problem: Size, path: Text, input: Int?, verdict: Text }

// The problems are called p0 and p1.
pub type Site { problems: [Problem; 2], judgings: List<Judging> }

pub fn Site.write(self) {
  for at, problem in @problems { problem.write("p{at}") }
  rows = @rows().map(row => "{row.submission},{row.path},{row.verdict},{row.line}\n")
  write_file("results.csv", "submission,test,verdict,line\n{rows.join("")}")
}

fn Site.rows(self) -> List<Judged> {
  List.filled_by(@judgings.size, at => {
    judging = @judgings[at]
    problem = (judging.submission + if is_slip(judging.problem) { 1 } else { 0 }) % 2
    olds = @problems[problem].authors().flat_map(((source, author)) => {
      author.written().map(written => ("{source}/p{problem}/{written.input_path}", written.case))
    })

    chosen = olds.get(judging.old_test % max(olds.size, 1))
    is_merged = @problems[problem].reasons_to_stop("").is_empty()
    Judged {
      line: at + 2,
      submission: judging.submission,
      problem,
      path: if chosen is some((path, _)) { path } else { "nowhere" },
      input: if is_merged and chosen is some((_, case)) { Int(case.input) } else { none },
      verdict: judging.verdict.cell(),
    }
  })
}

// In the order of their numbers.
fn Problem.inputs(self) -> List<Int> { Set.of(@cases().map(case => Int(case.input))).keys() }

fn kept_row(rows: [Judged], input: Int) -> Judged? {
  judged = rows.filter(row => row.input == input and row.verdict != "")
  if Set.of(judged.map(row => row.verdict)).size == 1 { judged[0] } else { none }
}

// The points and the inputs of each group that counts.
fn Problem.prizes(self) -> List<(Int, List<Int>)> {
  var prizes = List<(Int, List<Int>)>()
  for group in GroupName.all {
    inputs = @inputs().filter(input => {
      @authors().any(((_, author)) => author.groups().covered().has((Text(group.name), input)))
    })

    if @points_for(group).get(0) is some(points) and points > 0 and not inputs.is_empty() {
      prizes.push((points, inputs))
    }
  }

  if prizes.is_empty() { [(100, @inputs())] } else { prizes }
}

fn Problem.score(self, rows: [Judged]) -> Text {
  verdicts = Map.of(@inputs(), input => (input, Text(kept_row(rows, input)?.verdict else "")))
  won = @prizes().filter(((_, inputs)) => inputs.all(input => verdicts[input] == "AC"))
  open = @prizes().filter(((_, inputs)) => inputs.all(input => verdicts[input] is "AC" | ""))
  var to_judge = List<Text>()
  for at, input in @inputs() {
    if verdicts[input] == "" and open.any(prize => prize.1.has(input)) {
      to_judge.push("0{at + 1}")
    }
  }

  "{won.sum(prize => prize.0)},{open.sum(prize => prize.0)},{to_judge.join(" ")}"
}

// For runs that translated results.csv by the folder out, without --scores and with it.
pub fn Site.expect_translated(self, plain: CommandResult, scores: CommandResult) {
  if @problems.all(problem => not problem.reasons_to_stop("").is_empty()) {
    expect plain == scores and plain.exit_code == 2 and plain.stdout == ""
    return
  }

  var translated = "submission,test,verdict,line\n", left_out = List<Text>()
  var scored = "submission,problem,points,possible,to_judge\n"
  for submission in Set.of(@rows().map(row => row.submission)) {
    rows = @rows().filter(row => row.submission == submission)
    problem = rows[0].problem
    if rows.first_where(row => row.input is none or row.problem != problem) is some(bad) {
      left_out.push("results.csv: line {bad.line}: submission {submission} is left out")
      continue
    }

    scored.add("{submission},p{problem},{@problems[problem].score(rows)}\n")
    for at, input in @problems[problem].inputs() {
      cells = kept_row(rows, input).map(row => "{row.verdict},{row.line}") else ","
      translated.add("{submission},out/p{problem}/0{at + 1}.in,{cells}\n")
    }
  }

  expect plain.stdout == translated and scores.stdout == scored
  for result in [plain, scores] {
    expect result.stderr.lines().map(line => Text(line.cut(',').0)) == left_out
    expect result.exit_code == if left_out.is_empty() { 0 } else { 1 }
  }
}
