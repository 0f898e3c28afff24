// Grades one parser twice: when it gives up at its first error, and when it carries on.
import recovery
import ./statements { Strategy, parse }

const programs = [
  `name = 1 ; name = ( name + 1 ) + 1 ; name = name ; name = 1 + 1 ;`,
  `{ name = ( ( 1 ) + name ) ; { name = 1 ; } name = name + 1 ; } name = 1 ;`,
]

fn tokenize(program: Str) -> List<Text> { program.words().map(word => Text(word)) }

fn main() {
  inputs = programs.map(program => tokenize(program))
  for strategy in Strategy.all {
    report = recovery.grade(inputs, tokens => parse(tokens, strategy))
    Console.print("== {strategy.name} ==\n{report.to_text(examples: 3)}")
  }
}
