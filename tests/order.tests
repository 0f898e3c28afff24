// The order of a parser's diagnostics, and the wording of their messages, decide nothing.
import random
import recovery { Check, Diagnostic, Node, Options, Parse, check, grade }
import ./helpers { Little }

// Reads the demo's grammar, and carries on as if whatever is missing were there.
type Assume { tokens: [Text], at: Int = 0, output: Parse = Parse {} }

fn assume(tokens: [Text], is_reversed: Bool) -> Parse {
  var parser = Assume { tokens }
  while parser.at < tokens.size { parser.statement() }
  if is_reversed { parser.output.diagnostics.reverse() }
  parser.output
}

// None of the inputs has a block.
fn Assume.statement(edit self) {
  start = @at
  if @accept("name") {
    @demand("=")
    @expression()
    @demand(";")
    @finish("assignment", start)
  } else {
    @complain("expected a statement")
    @at += 1
  }
}

fn Assume.expression(edit self) {
  start = @at

  // allow(may-not-terminate): each level of nesting first consumes a "(".
  @term()
  while @accept("+") {
    @term()
    @finish("sum", start)
  }
}

fn Assume.term(edit self) {
  start = @at
  if @accept("(") {
    @expression()
    @demand(")")
    @finish("group", start)
  } else if @accept("name") or @accept("1") {
    @finish("value", start)
  } else {
    @complain("expected a value")
  }
}

fn Assume.accept(edit self, token: Str) -> Bool {
  if @tokens.get(@at) != token { return false }
  @at += 1
  true
}

fn Assume.demand(edit self, token: Str) {
  if not @accept(token) { @complain("expected {token}") }
}

fn Assume.complain(edit self, message: Str) {
  @output.diagnostics.push(Diagnostic { at: @at, message })
}

fn Assume.finish(edit self, label: Str, start: Int) {
  @output.nodes.push(Node { label, start, end: @at })
}

// How many mistakes and pairs are the same, if the check passed.
fn same_counts<Token: Owned>(result: Check<Token>) -> (Int, Int)? {
  if not result.passed() { return none }
  (
    result.mistakes.count(each => each.class() == :same),
    result.pairs.count(each => each.class() == :same),
  )
}

test "a parser passes against the report of its reversed self, and the other way round" {
  (additions, counts) = each((4, (132, 1685)), (5, (150, 2807)))
  is_reversed = each(false, true)
  sum = "name = ( 1{" + 1".repeat(additions)} ) ;".words().map(word => Text(word))
  baseline =
    grade([sum], Options { pairs_per_input: none }, tokens => assume(tokens, not is_reversed))
  expect same_counts(check(baseline, tokens => assume(tokens, is_reversed))) == counts
}

type Digits = List<Little> where it.size <= 6

// Makes up diagnostics from the tokens alone, at so few places that many share one. `order` only
// shuffles them, and `wording` only exchanges their messages.
fn crowding(tokens: [Little], valid: [Little], seed: u8, order: u8, wording: Little) -> Parse {
  if tokens == valid { return Parse {} }

  var number = Int(seed)
  for token in tokens { number = number * 4 + token + 1 }

  var rng = random.new(number), diagnostics = List<Diagnostic>()
  for _ in 0..rng.below(6) {
    at = max(0, tokens.size - rng.below(3))
    diagnostics.push(Diagnostic { at, message: "{(rng.below(3) + wording) % 3}" })
  }

  var shuffler = random.stream(number, order)
  shuffler.shuffle(edit diagnostics)
  Parse { diagnostics }
}

test "no shuffling or renaming of diagnostics changes a measure, a verdict or a class" (
  valid: Digits,
  seed: u8,
  order: u8,
  wording: Little,
  slack: Little,
) {
  options = Options { pairs_per_input: none, pair_gap: 1, pair_slack: slack }
  baseline = grade([valid], options, tokens => crowding(tokens, valid, seed, 0, 0))
  result = check(baseline, tokens => crowding(tokens, valid, seed, order, wording))
  expect result.pairs.filter(each => each.before != each.after) == []
  expect same_counts(result) == (result.mistakes.size, result.pairs.size)
  expect result.mistakes.all(each => each.before?.complaint.at == each.after?.complaint.at)
}
