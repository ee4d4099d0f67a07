// Finds the statements that are to blame when some can't be fitted.
import ./statement { Statement }

// A statement, and its index in the caller's list.
pub data Cited { index: Int, statement: Statement }

Cited is Shown {
  fn text(self) -> Text { "statement {@index + 1} ({@statement})" }
}

pub type Refusal =
  // A number isn't finite, or a chance is out of range.
  | invalid(Cited)
  // These two can't both be true. The earlier one comes first.
  | conflict(Cited, Cited)

Refusal is Shown {
  fn text(self) -> Text {
    match self {
      :invalid(cited) => "{cited} is invalid: {what_is_needed(cited.statement)}"
      :conflict(first, second) => "{first} conflicts with {second}"
    }
  }
}

fn what_is_needed(statement: Statement) -> Str {
  match statement {
    :percentile(_, _) => "it needs a finite value, and a chance above 0 and below 1"
    :exactly(_, _) => "it needs a finite value, and a chance from 0 to 1"
    else => "it needs a finite value"
  }
}

fn cite(statements: [Statement], index: Int) -> Cited {
  Cited { index, statement: statements[index] }
}

// Fails for the first invalid statement, or else for the first one that contradicts an earlier one.
pub fn check_pairs(statements: [Statement]) fails Refusal {
  if statements.find_where(statement => not statement.is_valid()) is some(index) {
    fail :invalid(cite(statements, index))
  }

  for later in 0..statements.size {
    for earlier in 0..later {
      if statements[earlier].contradicts(statements[later]) {
        fail :conflict(cite(statements, earlier), cite(statements, later))
      }
    }
  }
}
