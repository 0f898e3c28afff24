// Grades how well a parser recovers from mistakes, by planting them in valid inputs.

pub module

import ./mistakes

pub type Kind = mistakes.Kind
pub type Mistake<Token: Owned> = mistakes.Mistake<Token>
