// Works out what a test has to supply before it can call each function of an organized file.
part proofs/needs

import ./python { Offer, Outline, Part, Variable }

// A function or a class, with the variables to set first, sorted by name.
pub data Needs { offer: Offer, name: Text, set_first: List<Text>, asks: Bool }

pub data Listing { entries: List<Needs>, import_asks: Bool }

// Something that a call may come to. The numbers are positions in the outline.
type Node =
  | part(Size)
  | read(Size)      // A variable is read, so it needs a value.
  | opened(Size)    // Something may be taken out of it.
  | assigned(Size)  // It's given a new value.
  | everything      // Code finds things by their names.

// For each variable, the parts that the import's effects may have put in it.
data Graph { outline: read Outline, stored: List<List<Size>> }

// Whether a call that runs this code may read the variable.
spec fn may_read(code: Part, variable: Int) -> Bool {
  code.finds_names or any reference in code.references {
    reference.variable == variable and reference.need is :reads | :fills
  }
}

// Whether the code names something that the part at this position defines.
spec fn names_part(outline: Outline, code: Part, at: Size) -> Bool {
  code.sources.has(at)
    or any i, variable in outline.variables { may_read(code, i) and variable.setters.has(at) }
}

// Whether a chain of up to this many names leads from a function or a class to the part.
spec fn may_run(outline: Outline, offer: Offer, at: Size, steps: Int) -> Bool {
  decreases steps

  (outline.variables.get(offer.variable) is some(own) and own.setters.has(at))
    or (steps > 0 and any earlier, code in outline.parts {
      may_run(outline, offer, earlier, steps - 1) and names_part(outline, code, at)
    })
}

// However long the chain, no code at its end reads an unset variable or asks for input unannounced.
spec fn misses_nothing(outline: Outline, entry: Needs) -> Bool {
  every steps: Int {
    every at, code in outline.parts {
      if may_run(outline, entry.offer, at, steps) {
        (if code.names_input { entry.asks }) and every i, variable in outline.variables {
          if may_read(code, i) {
            variable.is_certain or i == entry.offer.variable or entry.set_first.has(variable.name)
          }
        }
      }
    }
  }
}

spec fn only_lists_unset(outline: Outline, entry: Needs) -> Bool {
  every name in entry.set_first {
    any variable in outline.variables { variable.name == name and not variable.is_certain }
  }
}

pub fn listing(outline: Outline) -> Listing {
  claim result.entries.size == outline.offers.size
  claim every i, entry in result.entries {
    entry.offer == outline.offers[i]
      and misses_nothing(outline, entry)
      and only_lists_unset(outline, entry)
  }

  var graph = Graph { outline, stored: List.filled(outline.variables.size, []) }
  var import_asks = false

  // An effect may put what it names or is given in anything that it can reach, as a decorator that
  // fills a menu does.
  for effect in outline.effects {
    reached = graph.reach([:part(effect.part)])
    import_asks = import_asks or asks(outline, reached)
    for node in reached {
      if node is :read(at) | :opened(at) | :assigned(at) and outline.variables[at].can_hold {
        graph.stored[at].push(effect.part)
        if effect.given is some(definition) { graph.stored[at].push(definition) }
      }
    }
  }

  Listing { entries: outline.offers.map(offer => graph.needs_of(offer)), import_asks }
}

fn Graph.needs_of(self, offer: Offer) -> Needs {
  claim result.offer == offer
  claim misses_nothing(@outline, result) and only_lists_unset(@outline, result)

  variables = @outline.variables
  reached = @reach([:read(offer.variable), :opened(offer.variable)])
  proof closed_covers_reads(@outline, reached)
  prove every steps: Int { has_all_it_runs(@outline, offer, reached, steps) } by {
    closed_covers_chains(@outline, offer, reached, steps)
  }

  Needs {
    offer,
    name: variables[offer.variable].name,
    set_first: unset_names(variables, reached, offer.variable),
    asks: asks(@outline, reached),
  }
}

// A function that's being called has been defined, so its own name is left out.
fn unset_names(variables: [Variable], reached: Set<Node>, own: Size) -> List<Text> {
  claim result.is_sorted()
  claim every i, variable in variables {
    if reached.has(:read(i)) and i != own and not variable.is_certain { result.has(variable.name) }
  }

  claim every name in result {
    any variable in variables { variable.name == name and not variable.is_certain }
  }

  var names = List<Text>()
  for at, variable in variables {
    if not variable.is_certain and at != own and reached.has(:read(at)) {
      names.push(variable.name)
    }
  }

  names.sorted()
}

fn asks(outline: Outline, reached: Set<Node>) -> Bool {
  reached.any(node => node is :part(at) and outline.parts[at].names_input)
}

fn Graph.reach(self, starts: [Node]) -> Set<Node> {
  claim every start in starts { result.has(start) }
  claim is_closed(@outline, result)

  var reached = Set.of(starts), pending = copy starts
  while pending.pop() is some(node) {
    invariant every start in starts { reached.has(start) }
    invariant every done in reached { pending.has(done) or is_followed(@outline, done, reached) }

    spec before = reached
    spec waiting = pending
    links = @links(node)
    for at, next in links {
      invariant every had in before { reached.has(had) }
      invariant every had in waiting { pending.has(had) }
      invariant every found in reached { before.has(found) or pending.has(found) }
      invariant every done in links[..at] { reached.has(done) }

      if reached.has(next) { continue }
      reached.add(next)
      pending.push(next)
    }
  }

  reached
}

fn Graph.links(self, node: Node) -> List<Node> {
  claim every next: Node {
    if leads_to(@outline, node, next) { result.has(next) }
  }

  match node {
    :part(at) => links_of_part(@outline.parts[at])
    :read(at) => @outline.variables[at].setters.map(setter => Node.part(setter))
    :opened(at) => @stored[at].map(stored => Node.part(stored))
    :assigned(_) => []
    :everything => List.filled_by(@outline.variables.size, at => Node.read(at))
      + List.filled_by(@outline.variables.size, at => Node.opened(at))
  }
}

fn links_of_part(code: Part) -> List<Node> {
  claim every next: Node {
    if part_leads_to(code, next) { result.has(next) }
  }

  var found = code.sources.map(source => Node.part(source))
  if code.finds_names { found.push(:everything) }
  for reference in code.references {
    at = reference.variable
    match reference.need {
      :keeps => found.push(:opened(at))
      :reads => found.extend([Node.read(at), Node.opened(at)])
      :fills => found.push(:read(at))
      :assigns => found.push(:assigned(at))
    }
  }

  found
}
