// What the tests of several modules share.
import ./python { Statement }

// Returns text such as "stay [1, 3]", with the line of each statement that stays.
pub fn staying_lines(statements: [Statement], stays: [Bool]) -> Text {
  var lines = List<Int>()
  for index, statement in statements {
    if stays[index] { lines.push(statement.line) }
  }

  "stay {lines}"
}
