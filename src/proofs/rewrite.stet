// Terms that only the proofs of rewrite.stet use.
part of rewrite

spec fn is_rising(rows: [Row]) -> Bool {
  every q, later in rows {
    every p in 0..q {
      if rows[p].origin is some(a) and later.origin is some(b) { a < b }
    }
  }
}

spec fn comes_from(row: Row, spans: [Span], stays: [Bool], staying: Bool, end: Int) -> Bool {
  at = row.origin else return true
  at < end and any i, span in spans { span.start <= at < span.end and stays.get(i) == staying }
}
