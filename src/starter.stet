// Writes the starter tests: a file of Python with a test to fill in for each function and class.
import ./needs { Listing, Needs }
import ./python { Parameter }

const instructions = `
  """Tests for my script. Run this file to run them.

  They're at the end, under "The tests". To start one, replace each blank(...) in it with a value,
  and delete its marked line. To compare numbers that have a decimal point, use assertAlmostEqual.
  """
  `

const helpers: Str = embed "starter_helpers.txt"

// `place` is the path from the test file's folder to the organized file.
pub fn file(listing: Listing, place: Str) -> Text {
  tests = listing.entries.map(needs => test_of(needs, needs.asks or listing.import_asks))
  """
    {instructions}
    PLACE = {quoted(place)}  # where the script is, starting from this file's folder

    # These are helpers, which you needn't read or change.
    {helpers}

    # The tests
    class Tests(ScriptTest):
    {tests.join("\n")}

    if __name__ == "__main__":
        unittest.main()

    """
}

fn test_of(needs: Needs, has_answers: Bool) -> Text {
  var body: List<Text> = [`self.skipTest("not filled in")  # DELETE THIS LINE to start the test`]
  if has_answers {
    body.push("self.answers = [{blank("answer")}]  # what to type, in order, with commas between")
  }

  body.push("script = self.fresh_import()")
  for variable in needs.set_first { body.push("{in_script(variable)} = {blank(variable)}") }
  body.append(calling(needs))
  body.extend(["expected = {blank("expected")}", "self.assertEqual(result, expected)"])

  decorator = if has_answers { "    @asks_for_input\n" } else { "" }
  "{decorator}    def test_{needs.name}(self):\n" + body.map(line => "        {line}\n").join("")
}

// Returns the lines that set `result`.
fn calling(needs: Needs) -> List<Text> {
  called = in_script(needs.name)
  call = "{called}({needs.offer.required.map(argument).join(", ")})"
  making: List<Text> = [
    "made = {call}",
    "result = {blank("result")}  # what to check, such as made.name",
  ]
  match needs.offer.product {
    :plain => ["result = {call}"]
    :coroutine => ["result = asyncio.run({call})"]
    :generator => [
      "count = {blank("count")}  # how many values to take, or None for all",
      "result = list(itertools.islice({call}, count))",
    ]
    :async_generator => [
      "async def collect():",
      "    return [value async for value in {call}]",
      "result = asyncio.run(collect())",
    ]
    :object => making
    :abstract_object =>
      ["{called}.__abstractmethods__ = frozenset()  # This lets the test make one."] + making
  }
}

// A decorator may not pass keywords on, so they're only used where they have to be.
fn argument(parameter: Parameter) -> Text {
  value = blank(parameter.name)
  if parameter.is_keyword_only { "{parameter.name}={value}" } else { value }
}

fn blank(label: Str) -> Text { "blank({quoted(label)})" }

// Inside a class, Python would change a name such as `__total`.
fn in_script(name: Str) -> Text {
  if name.starts_with("__") { "vars(script)[{quoted(name)}]" } else { "script.{name}" }
}

// In a file's name, Stet keeps a byte that isn't UTF-8 as U+10FE00 plus that byte, and Python keeps
// it as U+DC00 plus that byte.
fn quoted(text: Str) -> Text {
  var literal = "\""
  for char in text.chars {
    code = Int(char)
    if 0x10fe80 <= code <= 0x10feff {
      literal.add("\\udc{(code - 0x10fe00).hex(2)}")
    } else if char.is_unsafe_to_print() or code < 0x20 or char is '"' | '\\' {
      literal.add("\\U{code.hex(8)}")
    } else {
      literal.push_char(char)
    }
  }

  literal + "\""
}

// Both folders are absolute, with their links resolved.
pub fn relative_path(from: Str, folder: Str, name: Str) -> Text {
  start = from.split('/').filter(step => not step.is_empty())
  end = folder.split('/').filter(step => not step.is_empty())
  var common = 0
  while common < start.size and end.get(common) == start[common] { common += 1 }
  "../".repeat(start.size - common) + end[common..].map(step => "{step}/").join("") + name
}
