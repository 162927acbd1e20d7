// How one change to an alias table changes the chances that it holds.
part of binomial

proof fn new_cell(cells: [u32], earlier: [u32], width: Int, at: Int, column: Int) {
  require width > 0, 0 <= at < earlier.size, cells == earlier.with_item_at(at, cells.get(at) else 0)
  claim chances_of(cells, width, column) - leads_to(cells[at], at, width, column)
    == chances_of(earlier, width, column) - leads_to(earlier[at], at, width, column)

  sum_differs_at(
    range_list(0, cells.size),
    at,
    i => leads_to(cells[i], i, width, column),
    i => leads_to(earlier[i], i, width, column),
  )
}

proof fn own_aliases(cells: [u32], width: Int, column: Int) {
  require cells.size == width, 0 <= column < width, every at, cell in cells { cell == at }
  claim chances_of(cells, width, column) == certain / width

  sum_differs_at(range_list(0, width), column, i => leads_to(cells[i], i, width, column), _ => 0)
}
