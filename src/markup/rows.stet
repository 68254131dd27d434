// Reads a table's row.
part of markup

// This is none unless the line is a table's row.
fn after_first_bar(line: [Char]) -> [Char]? {
  claim (result is not none) == begins_with_bar(line)
  claim if result is some(row) { row == after_spaces(line)[1..] and not is_marked_item(line) }

  (_, row) = split_spaces(line)
  if mark_of(try row.first()) is some(:bar) { row[1..] } else { none }
}

fn parse_cells(row: [Char]) -> List<Cell> {
  claim if fails problem { problem != :stray_mark }
  claim if succeeds { holds_cells(result, row) }

  var cells = List<Cell>(), rest = row
  while rest.any(is_visible) {
    invariant cells.size <= cells_of(row).size and cells_of(rest) == cells_of(row)[cells.size..]
    invariant every at, cell in cells { holds_text(cell, after_spaces(cells_of(row)[at])) }

    size = size_before(:bar, rest)
    cells.push(parse_spans(split_spaces(rest[..size]).1))

    // The closing bar is optional.
    rest = if size < rest.size { rest[size + 1..] } else { rest[size..] }
  }

  if not cells.any(cell => shows_text(cell)) { fail Problem.empty_row }

  cells
}

fn cell_count_problem(above: Paragraph, row: Paragraph) -> Problem? {
  if not (above.is_table_row() and row.is_table_row()) { return none }
  if row.cells.size > above.cells.size { return :too_many_cells }
  if row.cells.size < above.cells.size { return :too_few_cells }

  none
}
