fn step(role: Role, sets: Str = "", reads: Str = "", has_effect: Bool = false) -> Step {
  Step {
    role,
    has_effect: has_effect or role is :work,
    leaves: sets.words().map(name => Mark.set(name)),
    minds: reads.words().map(name => Mark.set(name)),
  }
}

expect arrange([]) == []

test "a constant overtakes work, unless it depends on it" {
  steps = [step(:work, sets: "a"), step(:constant, sets: "b"), step(:constant, reads: "a b")]
  expect arrange(steps) == [false, true, false]
}

test "a variable stays only if something that stays needs it" {
  steps = [
    step(:variable, sets: "a"),
    step(:variable, sets: "b", reads: "a"),
    step(:variable, sets: "c"),
    step(:definition, reads: "b"),
  ]

  expect arrange(steps) == [true, true, false, true]
}

test "an effect stays only if it comes before all work" {
  noisy = step(:constant, has_effect: true)
  expect arrange([noisy, step(:work), noisy]) == [true, false, false]
}

test "every definition that depends on work is reported" {
  steps = [
    step(:work, sets: "a"),
    step(:constant, sets: "b", reads: "a"),
    step(:definition, reads: "b", has_effect: true),
    step(:definition),
    step(:definition, has_effect: true),
  ]

  _ = arrange(steps) catch blocked {
    expect blocked.obstacles == [
      Obstacle { definition: 2, earlier: 1, mark: Mark.set("b") },
      Obstacle { definition: 4, earlier: 0, mark: none },
    ]
    return
  }

  expect false
}
