// Reads what's printed back into data. If that always gives the same data, then no two conditions
// or decision trees can print alike.
import json
import optiontrace { Arm, Decision, Exploration, Option, Outcome, Space, Term }
import random { Rng }

// The pieces are separated by slashes.
const awkward =
  "a/b/é/\\/:/)/|/=/,/\"/ /\n/\r/\t/\u{0}/\u{1f}/\u{7f}/ and /always/: passed/\na=b: failed/    | "

fn awkward_text(edit rng: Rng) -> Text {
  pieces = awkward.split('/').list()
  List.filled_by(rng.below(4), _ => copy pieces[rng.below(pieces.size)]).join("")
}

fn distinct_texts(edit rng: Rng, size: Size) -> List<Text> {
  var texts = Set<Text>()
  while texts.size < size { texts.add(awkward_text(edit rng)) }
  texts.keys()
}

// Up to twelve runs of a test whose reads and outcome depend on the values that it has seen.
fn awkward_exploration(seed: u64) -> Exploration {
  var rng = random.new(seed), options = List<Option>()
  for name in distinct_texts(edit rng, 4) {
    options.push(Option { name, values: distinct_texts(edit rng, rng.between(1, 3)) })
  }

  var exploration = Exploration(Space(options))
  for _ in 0..rng.below(13) {
    _ = exploration.run_next((edit tracker) => {
      var steps = random.new(seed)
      while steps.below(4) > 0 {
        option = options[steps.below(options.size)]
        chosen = option.values.find(tracker.get(option.name)) else panic("it's one of its values")
        steps = random.new(steps.next() +% u64(chosen))
      }

      if steps.below(2) == 0 { Outcome.passed } else { :failed(awkward_text(edit steps)) }
    })
  }

  exploration
}

type Reader { rest: Text }

fn Reader.eat(edit self, prefix: Str) -> Bool {
  @rest = @rest.strip_prefix(prefix) else return false
  true
}

fn Reader.take_bytes(edit self, size: Size) -> Text {
  taken = copy @rest[..size]
  @rest = @rest[size..]
  taken
}

const special = ascii_set_where(c => c <= ' ' or c is '|' | '=' | ',' | '"')

// A name or a value, followed by `suffix`. It has to be in quotes only if it needs them.
fn Reader.word(edit self, suffix: Str = "") -> Text {
  if not @rest.starts_with("\"") {
    bare = @take_bytes((@rest.find_in(special) else @rest.size) - suffix.size)
    expect not bare.is_empty() and @eat(suffix)
    return bare
  }

  var end = 1
  while @rest[end] != '"' {
    end += if @rest[end] == '\\' { 2 } else { 1 }
  }

  quoted = json.try_decode<Text>(@take_bytes(end + 1)) else panic("it isn't a JSON string")
  expect (quoted.is_empty() or quoted.find_in(special) is not none) and @eat(suffix)
  quoted
}

fn Reader.words(edit self, separator: Str) -> List<Text> {
  var words: List<Text> = [@word()]
  while @eat(separator) { words.push(@word()) }
  words
}

fn terms_in(text: Str) -> List<Term> {
  var reader = Reader { rest: text }, terms = List<Term>()
  if text == "always" { return terms }
  while terms.is_empty() or reader.eat(" and ") {
    option = reader.word()
    expect reader.eat("=")
    terms.push(Term { option, values: reader.words("|") })
  }

  expect reader.rest.is_empty()
  terms
}

// The names on the report's line that has this title.
fn names_in(report: Str, title: Str) -> List<Text> {
  line = report.split('\n').first_where(each => each.starts_with(title)) else return []
  var reader = Reader { rest: line.cut_text(": ").1 else panic("a title ends with a colon") }
  names = reader.words(", ")
  expect reader.rest.is_empty()
  names
}

// A message and the parenthesis that closes it.
fn Reader.message(edit self, indentation: Str) -> Text {
  var lines = List<Text>()
  while lines.is_empty() or @eat("\n{indentation}    | ") {
    lines.push(@take_bytes(@rest.find_or_end('\n')))
  }

  text = lines.join("\n")
  expect text.ends_with(")")
  text.trim_suffix(")")
}

// What follows the colon of an arm that has this indentation, or the root if that's none.
fn Reader.decision(edit self, indentation: Str?) -> Decision {
  if @eat(" passed") { return :finished(:passed) }
  if @eat(" unexplored") { return :unexplored }
  if @eat(" failed (") { return :finished(:failed(@message(indentation else ""))) }
  if @eat(" failed") { return :finished(:failed("")) }

  inner = if indentation is some(outer) { "{outer}  " } else { "" }
  var names = Set<Text>(), arms = List<Arm>()
  while @eat("\n{inner}") {
    names.add(@word())
    expect @eat("=")
    value = @word(suffix: ":")
    arms.push(Arm { value, then: @decision(inner) })
  }

  expect names.size == 1
  :read_option(names.keys()[0], arms)
}

fn decision_in(text: Str) -> Decision {
  is_leaf = text.cut(' ').0 is "passed" | "failed" | "unexplored"
  var reader = Reader { rest: if is_leaf { " {text}" } else { "\n{text}" } }
  decision = reader.decision(none)
  expect reader.rest.is_empty()
  decision
}

test "a condition is one line, which reads back as its terms" (seed: u64) {
  report = awkward_exploration(seed).report()
  for condition in report.fails_when + report.passes_when {
    expect "{condition}".bytes.all(c => c >= ' ')
    expect terms_in("{condition}") == condition.terms.map(term => term.value)
  }
}

test "a report's lists of names read back" (seed: u64) {
  report = awkward_exploration(seed).report()
  expect names_in("{report}", "Never read") == report.never_read
  expect names_in("{report}", "Read but never mattered")
    == report.never_mattered.filter(name => not report.never_read.has(name))
}

test "a decision tree reads back" (seed: u64) {
  decisions = awkward_exploration(seed).decisions()
  expect decision_in("{decisions}") == decisions
}
