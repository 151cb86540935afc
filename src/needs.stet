// Works out what a test has to supply before it can call each function of an organized file.
import ./python { Offer, Outline, Part }

// A function or a class, with the variables to set first, sorted by name.
pub data Needs { offer: Offer, name: Text, set_first: List<Text>, asks: Bool }

// Something that a call may come to. The numbers are positions in the outline.
type Node =
  | part(Size)
  | read(Size)  // A variable is read.
  | everything  // Code finds things by their names.

pub fn of_offers(outline: Outline) -> List<Needs> {
  outline.offers.map(offer => of_offer(outline, offer))
}

fn of_offer(outline: Outline, offer: Offer) -> Needs {
  reached = reach(outline, :read(offer.variable))
  var set_first = List<Text>()
  for node in reached {
    if node is :read(at) and at != offer.variable and not outline.variables[at].is_certain {
      set_first.push(outline.variables[at].name)
    }
  }

  Needs {
    offer,
    name: outline.variables[offer.variable].name,
    set_first: set_first.sorted(),
    asks: reached.any(node => node is :part(at) and outline.parts[at].names_input),
  }
}

fn reach(outline: Outline, start: Node) -> Set<Node> {
  var reached = Set.of([start]), pending: List<Node> = [start]
  while pending.pop() is some(node) {
    for next in links(outline, node) {
      if reached.has(next) { continue }
      reached.add(next)
      pending.push(next)
    }
  }

  reached
}

fn links(outline: Outline, node: Node) -> List<Node> {
  match node {
    :part(at) => links_of_part(outline.parts[at])
    :read(at) => outline.variables[at].setters.map(setter => Node.part(setter))
    :everything => List.filled_by(outline.variables.size, at => Node.read(at))
  }
}

fn links_of_part(code: Part) -> List<Node> {
  var found = code.sources.map(source => Node.part(source))
  if code.finds_names { found.push(:everything) }
  for reference in code.references {
    if reference.need is :reads { found.push(:read(reference.variable)) }
  }

  found
}

pub fn Needs.advice(self) -> Text {
  var notes = List<Text>()
  if not @set_first.is_empty() { notes.push("set {@set_first.join(", ")} first") }
  if @asks { notes.push("asks for input") }
  if notes.is_empty() { "ready" } else { notes.join("; ") }
}
