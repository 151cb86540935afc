// Works out what a test has to supply before it can call each function of an organized file.
import ./python { Offer, Outline, Part }

// A function or a class, with the variables to set first, sorted by name.
pub data Needs { offer: Offer, name: Text, set_first: List<Text>, asks: Bool }

pub data Listing { entries: List<Needs>, import_asks: Bool }

// Something that a call may come to. The numbers are positions in the outline.
type Node =
  | part(Size)
  | read(Size)      // A variable is read, so it needs a value.
  | opened(Size)    // Something may be taken out of it.
  | assigned(Size)  // It's given a new value.
  | everything      // Code finds things by their names.

// For each variable, the parts that the import's effects may have put in it.
data Graph { outline: read Outline, stored: List<List<Size>> }

pub fn listing(outline: Outline) -> Listing {
  var graph = Graph { outline, stored: List.filled(outline.variables.size, []) }
  var import_asks = false

  // An effect may put what it names or is given in anything that it can reach, as a decorator that
  // fills a menu does.
  for effect in outline.effects {
    reached = graph.reach([:part(effect.part)])
    import_asks = import_asks or asks(outline, reached)
    for node in reached {
      if node is :read(at) | :opened(at) | :assigned(at) and outline.variables[at].can_hold {
        graph.stored[at].push(effect.part)
        if effect.given is some(definition) { graph.stored[at].push(definition) }
      }
    }
  }

  Listing { entries: outline.offers.map(offer => graph.needs_of(offer)), import_asks }
}

fn Graph.needs_of(self, offer: Offer) -> Needs {
  variables = @outline.variables
  reached = @reach([:read(offer.variable), :opened(offer.variable)])
  var set_first = List<Text>()
  for node in reached {
    if node is :read(at) and at != offer.variable and not variables[at].is_certain {
      set_first.push(variables[at].name)
    }
  }

  Needs {
    offer,
    name: variables[offer.variable].name,
    set_first: set_first.sorted(),
    asks: asks(@outline, reached),
  }
}

fn asks(outline: Outline, reached: Set<Node>) -> Bool {
  reached.any(node => node is :part(at) and outline.parts[at].names_input)
}

fn Graph.reach(self, starts: [Node]) -> Set<Node> {
  var reached = Set.of(starts), pending = copy starts
  while pending.pop() is some(node) {
    for next in @links(node) {
      if reached.has(next) { continue }
      reached.add(next)
      pending.push(next)
    }
  }

  reached
}

fn Graph.links(self, node: Node) -> List<Node> {
  match node {
    :part(at) => links_of_part(@outline.parts[at])
    :read(at) => @outline.variables[at].setters.map(setter => Node.part(setter))
    :opened(at) => @stored[at].map(stored => Node.part(stored))
    :assigned(_) => []
    :everything => List.filled_by(@stored.size, at => Node.read(at))
      + List.filled_by(@stored.size, at => Node.opened(at))
  }
}

fn links_of_part(code: Part) -> List<Node> {
  var found = code.sources.map(source => Node.part(source))
  if code.finds_names { found.push(:everything) }
  for reference in code.references {
    at = reference.variable
    match reference.need {
      :keeps => found.push(:opened(at))
      :reads => found.extend([Node.read(at), Node.opened(at)])
      :fills => found.push(:read(at))
      :assigns => found.push(:assigned(at))
    }
  }

  found
}
