// The entries below a heading, such as the causes or the files that would have no owner.

// A section names only its first few items, so that it doesn't push the list off the screen.
pub const max_named = 10

// Returns a line for each of the first items, and then one that counts any others.
pub fn entries<T>(items: [T], entry: fn(T) -> Text) -> List<Text> {
  named = items.first_items(max_named)
  lines(named.map(entry), others: items.size - named.size)
}

// The same for entries that are already chosen. The remark ends the line that counts the others.
pub fn lines(named: [Text], others: Int, remark: Str = "") -> List<Text> {
  var indented: List<Text> = named.map(entry => "  {entry}")
  if others > 0 { indented.push("  {and_more(others)}{remark}") }
  indented
}

pub fn and_more(count: Int) -> Text { "and {count.with_commas()} more" }
