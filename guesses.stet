// Turns people's guesses about an uncertain quantity into a distribution to draw from.

pub module

import ./src/refusal
import ./src/statement

pub type Chance = statement.Chance
pub type TailStyle = statement.TailStyle
pub type Statement = statement.Statement
pub type Cited = refusal.Cited
pub type Refusal = refusal.Refusal
