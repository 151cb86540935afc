// Terms and lemmas that only the proofs of needs.stet use.
part of needs

spec fn part_leads_to(code: Part, next: Node) -> Bool {
  match next {
    :part(source) => code.sources.has(source)
    :read(at) => any reference in code.references {
      reference.variable == at and reference.need is :reads | :fills
    }
    :everything => code.finds_names
    :opened(_) | :assigned(_) => false
  }
}

// These are the links that don't depend on what an effect has stored.
spec fn leads_to(outline: Outline, node: Node, next: Node) -> Bool {
  match node {
    :part(at) => outline.parts.get(at) is some(code) and part_leads_to(code, next)
    :read(at) => outline.variables.get(at) is some(variable)
      and next is :part(setter)
      and variable.setters.has(setter)
    :everything => next is :read(at) and at < outline.variables.size
    :opened(_) | :assigned(_) => false
  }
}

spec fn is_followed(outline: Outline, node: Node, reached: Set<Node>) -> Bool {
  every next: Node {
    if leads_to(outline, node, next) { reached.has(next) }
  }
}

spec fn is_closed(outline: Outline, reached: Set<Node>) -> Bool {
  every node in reached { is_followed(outline, node, reached) }
}

spec fn has_all_it_runs(outline: Outline, offer: Offer, reached: Set<Node>, steps: Int) -> Bool {
  every at: Size {
    if may_run(outline, offer, at, steps) { reached.has(:part(at)) }
  }
}

spec fn has_all_it_reads(outline: Outline, reached: Set<Node>) -> Bool {
  every at, code in outline.parts {
    every i in 0..outline.variables.size {
      if reached.has(:part(at)) and may_read(code, i) { reached.has(:read(i)) }
    }
  }
}

proof fn closed_covers_reads(outline: Outline, reached: Set<Node>) {
  require is_closed(outline, reached)
  claim has_all_it_reads(outline, reached)

  prove every at, code in outline.parts {
    every i in 0..outline.variables.size {
      if reached.has(:part(at)) and may_read(code, i) { reached.has(:read(i)) }
    }
  } by {
    prove leads_to(outline, :everything, :read(i))
  }
}

proof fn closed_covers_chains(outline: Outline, offer: Offer, reached: Set<Node>, steps: Int) {
  require is_closed(outline, reached), reached.has(:read(offer.variable))
  claim has_all_it_runs(outline, offer, reached, steps)
  decreases steps

  closed_covers_reads(outline, reached)
  if steps > 0 { closed_covers_chains(outline, offer, reached, steps - 1) }
}
