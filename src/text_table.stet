// A plain-text table that's filled a cell at a time. Each cell names its column, so a heading or an
// alignment can't get out of step with the figures below it.
import unicode { Align, format_table }

// The first of the `lines` holds the headings. Every row has the same columns as the first row.
internal type Table { lines: List<List<Text>>, alignments: List<Align> }

internal fn Table.new() -> Table { Table { lines: [], alignments: [] } }

internal fn Table.start_row(edit self) {
  if @lines.is_empty() { @lines.push([]) }
  var row = List<Text>()
  row.reserve(@alignments.size)
  @lines.push(row)
}

inline fn Table.add(edit self, heading: Str, align: Align, take text: Text) {
  require @lines.size >= 2

  if @lines.size == 2 {
    @lines[0].push(heading)
    @alignments.push(align)
  }

  @lines[@lines.size - 1].push(text)
}

internal fn Table.left(edit self, heading: Str, take text: Text) { @add(heading, :left, text) }

internal fn Table.right(edit self, heading: Str, take text: Text) { @add(heading, :right, text) }

// A table with no rows isn't shown.
internal fn Table.text(self) -> Text? {
  if @lines.is_empty() { none } else { format_table(@lines, @alignments) }
}
