// Terms and lemmas that only the proofs of schedule.stet use.
part of schedule

spec fn holds_back_dependents(steps: [Step], waits: [Bool]) -> Bool {
  waits.size == steps.size and every j, step in steps {
    every i in 0..j {
      if waits[i] and depends_on(step, steps[i]) { waits[j] }
    }
  }
}

proof fn only_needed_stay(steps: [Step], stays: [Bool], first: Int) {
  require stays.size == steps.size, 0 <= first <= steps.size
  require every i, step in steps {
    if stays[i] {
      has_to_stay(step) or any j in i + 1..steps.size { stays[j] }
    }
  }

  claim every i in first..steps.size {
    if stays[i] { may_be_needed(steps, i) }
  }

  decreases steps.size - first

  if first < steps.size { only_needed_stay(steps, stays, first + 1) }
}

proof fn needed_never_wait(steps: [Step], needed: [Bool], waits: [Bool], count: Int) {
  require needed.size == steps.size, waits.size == steps.size, 0 <= count <= steps.size
  require every j in 0..steps.size {
    if needed[j] and waits[j] {
      any i in 0..j { needed[i] and waits[i] }
    }
  }

  claim every j in 0..count { not (needed[j] and waits[j]) }
  decreases count

  if count > 0 { needed_never_wait(steps, needed, waits, count - 1) }
}
