// The mistakes that are planted are just those that change the input.
import ../mistakes { Mistake, apply_all, site_of }
import ../planting { is_worth_planting }

// A mistake that's planted changes the input, and its position is the first at which they differ.
pub proof fn planting_changes_the_input(tokens: [Int], mistake: Mistake<Int>) {
  require mistake.fits(tokens.size), is_worth_planting(mistake, tokens)

  spec broken = mistake.apply(tokens)

  claim broken[..mistake.at()] == tokens[..mistake.at()]
  claim broken.get(mistake.at()) != tokens.get(mistake.at())
}

// No other mistake is passed over: one that changes the input at its own position is worth
// planting.
pub proof fn changes_are_worth_planting(tokens: [Int], mistake: Mistake<Int>) {
  require mistake.fits(tokens.size)

  claim is_worth_planting(mistake, tokens)
    or mistake.apply(tokens).get(mistake.at()) == tokens.get(mistake.at())
}

// A pair changes the input too, since the second mistake can't undo what the first did.
pub proof fn a_pair_changes_the_input(tokens: [Int], first: Mistake<Int>, second: Mistake<Int>) {
  require first.fits(tokens.size), second.fits(tokens.size), is_worth_planting(first, tokens)
  require site_of(first, tokens.size).end < second.at()

  claim apply_all([first, second], tokens).get(first.at()) != tokens.get(first.at())
}
