// Three people guess how many days a job will take.
import guesses { Belief, Distribution, Expert, Panel }
import random

const experts: List<Expert> = [
  Expert {
    name: "Ann",
    statements: [:percentile(0.1, 4.0), :percentile(0.9, 12.0), :at_least(1.0), :at_most(20.0)],
    weight: 2.0,
  },
  Expert {
    name: "Bob",
    statements: [
      :percentile(0.1, 9.0),
      :percentile(0.5, 14.0),
      :percentile(0.9, 25.0),
      :at_least(1.0),
      :upper_tail(:heavy),
    ],
  },
  Expert {
    name: "Cy",
    statements: [
      :exactly(0.2, 0.0),  // The job may turn out not to be needed.
      :at_least(0.0),
      :percentile(0.5, 6.0),
      :percentile(0.9, 13.0),
    ],
  },
]

fn print_row(name: Str, days: Distribution) {
  cells = [0.1, 0.5, 0.9, 0.99].map(chance => days.draw(chance).to_fixed(1).pad_start(6))
  Console.print("{name.pad_end(8)}{cells.join("")}")
}

fn opinion(belief: Belief) -> Text { "{belief.name} says {(100.0 * belief.chance).to_fixed(0)}%" }

fn main() {
  panel = Panel.new(experts)
  mixed = panel.mixed()

  Console.print("days       10%   50%   90%   99%")
  for expert in experts { print_row(expert.name, guesses.fit(expert.statements)) }
  print_row("mixed", mixed)
  print_row("averaged", panel.averaged())

  Console.print("")
  for dispute in panel.disputed_limits() { Console.print("{dispute}") }
  for disagreement in panel.disagreements() {
    question = "Done in {disagreement.value.to_fixed(1)} days?"
    Console.print("{question} {opinion(disagreement.lower)}, and {opinion(disagreement.higher)}")
  }

  var rng = random.new(1), overruns = 0
  for _ in 0..1000 {
    if mixed.draw(rng.float()) + mixed.draw(rng.float()) > 30.0 { overruns += 1 }
  }

  Console.print("\nTwo such jobs took over 30 days in {overruns} of 1000 trials.")

  _ = guesses.fit([:percentile(0.1, 4.0), :percentile(0.9, 12.0), :at_most(10.0)]) catch refusal {
    Console.print("Refused: {refusal}")
    return
  }
}
