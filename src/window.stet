// Takes a log's lines one at a time, and keeps only those that could still be part of a code.

// This many lines in a row without ink end a picture.
pub const max_gap = 20

// Lines are counted from 1, in the order that they're added.
pub type Window<T> {
  reach: Size,  // the most lines that one code may span
  pub readonly lines: List<T> = [],
  pub readonly line_count: Int = 0,
  last_ink_line: Int = 0,
  due_through: Int = 0,
}

pub fn Window.new(reach: Size) -> Window<T> { Window { reach } }

// The first lines of the codes that no later line can change, and that weren't asked for before.
pub data Due { after: Int, through: Int }

pub fn Due.has(self, line: Int) -> Bool { @after < line <= @through }

// Returns what `search` does, if it's time to search.
pub fn Window.add<T, R: Owned>(
  edit self,
  take line: T,
  has_ink: Bool,
  search: fn([T], Due) -> List<R>,
) -> List<R> {
  @line_count += 1
  if has_ink { @last_ink_line = @line_count }
  if not has_ink and @lines.is_empty() { return [] }
  @lines.push(line)
  if @line_count - @last_ink_line >= max_gap { return @finish(search) }
  if @lines.size < 8 * @reach { return [] }

  // The ink goes on, as it does with progress bars. We keep the lines that aren't due, and as
  // many before those, so that the end of a code that's been returned isn't taken for another.
  due = @make_due(@line_count - @reach)
  found = search(@lines, due)
  @lines.remove_range(0, @lines.size - 2 * @reach)
  found
}

// Searches the rest of the lines.
pub fn Window.finish<T, R: Owned>(edit self, search: fn([T], Due) -> List<R>) -> List<R> {
  due = @make_due(@line_count)
  rest = search(@lines, due)
  @lines.clear()
  rest
}

fn Window.make_due(edit self, through: Int) -> Due {
  Due { after: replace(edit @due_through, through), through }
}
