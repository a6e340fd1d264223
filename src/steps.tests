import math

fn singles(effects: [List<F64>]) -> List<Step> {
  List.filled_by(effects.size, at => Step {
    moves: [Move { pocket: at, plates: 1 }],
    effect: effects[at],
  })
}

fn length(step: Step) -> F64 { math.dot(step.effect, step.effect).sqrt() }

test "one plate is cancelled by as many as it takes in a weaker pocket" {
  steps = with_finer_steps(singles([[30.0, 0.5], [10.0, 0.0]]))
  expect steps[2..] == [
    Step {
      moves: [Move { pocket: 0, plates: 1 }, Move { pocket: 1, plates: -3 }],
      effect: [0.0, 0.5],
    },
  ]
}

test "pockets in a row give a step that's far finer than any two of them do" {
  steps = with_finer_steps(singles([[100.0, -10.0, 0.5], [100.0, 0.0, 0.0], [100.0, 10.0, 0.5]]))
  expect steps.any(step => step.moves.size == 3 and length(step) == 1.0)
}

test "effects that are huge, or aren't numbers, give no more steps" {
  strong = each(1e100, 1e300, F64.infinity(), F64.infinity() - F64.infinity())
  expect with_finer_steps(singles([[strong], [1.0]])).size == 2
}

type Effects = List<[i16; 3]> where it.size <= 6

test "every step has the effect of its moves, which are in different pockets" (drawn: Effects) {
  given = singles(drawn.map(effect => effect.map(value => F64(value))))
  steps = with_finer_steps(given)
  expect steps[..given.size] == given
  for step in steps {
    expect Set.of(step.moves.map(move => move.pocket)).size == step.moves.size
    for at, value in step.effect {
      expect value == F64(step.moves.sum(move => move.plates * drawn[move.pocket][at]))
    }
  }
}
