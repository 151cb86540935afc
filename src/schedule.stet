// Decides which statements stay at the top level and which wait for main(). All that stay then run
// before all that wait, so a statement may only stay if it can overtake the waiting ones above it.
part proofs/schedule

import ./python { Foreign }

// Something that one statement does, and that a later one may depend on.
pub type Mark =
  | set(name: Text)
  | used(name: Text)
  | changed(name: Text)
  | used_foreign(value: Foreign)
  | changed_foreign(value: Foreign)
  | timed    // It takes time and memory, which a later reading is meant to include.
  | ended    // It always ends the script, so nothing below it has ever run.
  | outside  // It may read or change another module's lists, which can have any number of names.

pub type Role =
  | definition  // It has to stay.
  | pinned      // So has this, for --keep, but it's keeping.stet that refuses one that can't.
  | constant    // It stays if it can.
  | variable    // It waits, unless something that stays depends on it.
  | work        // It has to wait.

pub data Step {
  role: Role,
  has_effect: Bool,
  is_timed: Bool = false,  // It waits, unless a definition or something kept depends on it.
  leaves: List<Mark>,      // what it does
  minds: List<Mark>,       // what it mustn't overtake
}

// A definition, or a statement that's kept, that depends on an earlier one which has to wait.
// Without a mark, they both have effects.
pub data Obstacle { definition: Size, earlier: Size, mark: Mark? }

pub data Blocked { obstacles: List<Obstacle> }

pub spec fn depends_on(later: Step, earlier: Step) -> Bool {
  (later.has_effect and earlier.has_effect) or any mark in later.minds { earlier.leaves.has(mark) }
}

pub spec fn has_to_stay(step: Step) -> Bool { step.role is :definition | :pinned }

// Whether the step has to stay, or comes before one that does.
pub spec fn may_be_needed(steps: [Step], i: Int) -> Bool {
  any j, step in steps { i <= j and has_to_stay(step) }
}

pub spec fn postpones_timed(steps: [Step], stays: [Bool]) -> Bool {
  every i, step in steps {
    if step.is_timed and stays.get(i) == true { may_be_needed(steps, i) }
  }
}

pub spec fn lists_blocked(obstacles: [Obstacle], steps: [Step], waits: [Bool], count: Int) -> Bool {
  (every obstacle in obstacles {
    obstacle.definition < count
      and steps.get(obstacle.definition)?.role is some(:definition)
      and waits.get(obstacle.definition) == true
  })
    and every i, step in steps {
      if i < count and step.role is :definition and waits.get(i) == true {
        any obstacle in obstacles { obstacle.definition == i }
      }
    }
}

// Returns whether each step stays.
pub fn arrange(steps: [Step]) -> List<Bool> {
  claim if succeeds { result.size == steps.size }

  // No work is left to run on import, and no definition is hidden inside main().
  claim if succeeds {
    every i, step in steps {
      (if step.role is :work { not result[i] }) and (if step.role is :definition { result[i] })
    }
  }

  // No statement overtakes one that it depends on.
  claim if succeeds {
    every j in 0..steps.size {
      every i in 0..j {
        if result[j] and depends_on(steps[j], steps[i]) { result[i] }
      }
    }
  }

  // Statements with effects keep their order.
  claim if succeeds {
    every j in 0..steps.size {
      every i in 0..j {
        if steps[i].has_effect and steps[j].has_effect { result[i] or not result[j] }
      }
    }
  }

  // A timed step only stays for the sake of a definition, or of something that's kept.
  claim if succeeds { postpones_timed(steps, result) }

  // It refuses only for a definition that depends on work, directly or through other statements.
  claim fails == any i, step in steps { step.role is :definition and must_wait(steps)[i] }

  // It then lists every such definition, and nothing else.
  claim if fails Blocked { obstacles: listed } {
    lists_blocked(listed, steps, must_wait(steps), steps.size)
  }

  waits = must_wait(steps)
  var obstacles = List<Obstacle>()
  for i, step in steps {
    invariant lists_blocked(obstacles, steps, waits, i)

    if step.role is :definition and waits[i] { obstacles.push(obstacle(steps, waits, i)) }
  }

  if not obstacles.is_empty() { fail Blocked { obstacles } }

  staying(steps, with_timed(steps, waits), steps.map(step => step.role is not :variable))
}

pub fn must_wait(steps: [Step]) -> List<Bool> {
  claim result.size == steps.size
  claim every j, step in steps {
    result[j] == (step.role is :work or any i in 0..j { result[i] and depends_on(step, steps[i]) })
  }

  waiting(steps, steps.map(step => step.role is :work))
}

// Returns the `starts`, and all that depends on them.
fn waiting(steps: [Step], starts: [Bool]) -> List<Bool> {
  require starts.size == steps.size
  claim result.size == steps.size
  claim every j, step in steps {
    result[j] == (starts[j] or any i in 0..j { result[i] and depends_on(step, steps[i]) })
  }

  var waits = List<Bool>(), left = Set<Mark>(), has_effect = false
  for j, step in steps {
    invariant has_effect == any i in 0..j { waits[i] and steps[i].has_effect }
    invariant every mark: Mark {
      left.has(mark) == any i in 0..j { waits[i] and steps[i].leaves.has(mark) }
    }

    is_held_back = (step.has_effect and has_effect) or step.minds.any(mark => left.has(mark))
    waits.push(starts[j] or is_held_back)
    if waits[j] {
      left.extend(step.leaves)
      has_effect = has_effect or step.has_effect
    }
  }

  waits
}

// Adds the timed steps that needn't stay, along with all that depends on them.
fn with_timed(steps: [Step], waits: [Bool]) -> List<Bool> {
  proved require waits.size == steps.size, holds_back_dependents(steps, waits)
  claim result.size == steps.size and holds_back_dependents(steps, result)
  claim every i, step in steps {
    (if waits[i] { result[i] })
      and (if has_to_stay(step) { result[i] == waits[i] })
      and if step.is_timed and not result[i] { may_be_needed(steps, i) }
  }

  if not steps.any(step => step.is_timed) { return copy waits }

  needed = staying(steps, waits, steps.map(step => step.role is :definition | :pinned))
  starts = List.filled_by(steps.size, i => waits[i] or (steps[i].is_timed and not needed[i]))
  all = waiting(steps, starts)
  proof only_needed_stay(steps, needed, 0)
  proof needed_never_wait(steps, needed, all, steps.size)
  all
}

// Returns the `wanted` steps, and all that they depend on, apart from those that wait.
fn staying(steps: [Step], waits: [Bool], wanted: [Bool]) -> List<Bool> {
  require waits.size == steps.size, wanted.size == steps.size
  claim result.size == steps.size
  claim every i, step in steps {
    result[i]
      == (not waits[i]
        and (wanted[i] or any j in i + 1..steps.size { result[j] and depends_on(steps[j], step) }))
  }

  var stays = List.filled(steps.size, false), minded = Set<Mark>(), has_effect = false
  for i in reverse 0..steps.size {
    invariant has_effect == any j in i..steps.size { stays[j] and steps[j].has_effect }
    invariant every mark: Mark {
      minded.has(mark) == any j in i..steps.size { stays[j] and steps[j].minds.has(mark) }
    }

    step = steps[i]
    is_minded = (step.has_effect and has_effect) or step.leaves.any(mark => minded.has(mark))
    stays[i] = not waits[i] and (wanted[i] or is_minded)
    if stays[i] {
      minded.extend(step.minds)
      has_effect = has_effect or step.has_effect
    }
  }

  stays
}

// A name says more about the trouble than an effect does, so marks are tried first.
pub fn obstacle(steps: [Step], waits: [Bool], definition: Size) -> Obstacle {
  claim result.definition == definition

  for mark in steps[definition].minds {
    for earlier in 0..definition {
      if waits[earlier] and steps[earlier].leaves.has(mark) {
        return Obstacle { definition, earlier, mark }
      }
    }
  }

  for earlier in 0..definition {
    if waits[earlier] and steps[earlier].has_effect {
      return Obstacle { definition, earlier, mark: none }
    }
  }

  panic("a definition only waits for an earlier statement")
}
