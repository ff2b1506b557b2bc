// Counting frames in whole numbers.

import ./comb { Comb }
import ./edges { Node }
import ./rings { Rings, clear_all_the_way, out_all_the_way }
import ./rows { Row, is_row_of, outside_without_row, rows_of, same_edges, same_nodes, same_outside }
import ./spans { Span, covers, encloses }

pub data Cell { row: Int, column: Int }

// There's a cell wherever a tooth along v meets a tooth along u.
pub data Cells { rows: Comb, columns: Comb }

// A cell that was kept. It's whole if it's in the region with a margin to spare.
pub data Clipped { cell: Cell, is_whole: Bool }

// Returns the cell that a node is in. A cell has its two lower borders, and not the two upper ones.
pub fn Cells.at(self, node: Node) -> Cell? {
  // So no node is in two cells.
  claim every cell: Cell { (result == cell) == @holds(cell, node) }

  // If the cells tile the plane, no node falls between them.
  claim if @rows.width == @rows.period and @columns.width == @columns.period { result is not none }

  Cell { row: try @rows.tooth_at(node.v), column: try @columns.tooth_at(node.u) }
}

pub spec fn Cells.holds(self, cell: Cell, node: Node) -> Bool {
  @rows.holds(cell.row, node.v) and @columns.holds(cell.column, node.u)
}

// Returns each cell that may touch the region, once, row by row.
pub fn Cells.clip(self, rings: Rings, margin: u8) -> List<Clipped> {
  proved require rings.are_closed()

  claim @are_clipped_to(result, rings, margin)

  rows = rows_of(rings, @rows, margin)
  var kept = List<Clipped>()
  for i, row in rows {
    invariant is_ascending(kept), every each in kept { each.cell.row < rows[0].tooth + i }
    invariant every cell: Cell {
      if i > 0
          and rows[0].tooth <= cell.row < rows[0].tooth + i
          and @is_needed(cell, rings, margin) {
        has_cell(kept, cell)
      }
    }

    kept.append(@clip_row(row, proof_only(rings), margin))
  }

  prove every cell: Cell {
    if @is_needed(cell, rings, margin) { has_cell(kept, cell) }
  } by {
    prove every node: Node {
      if @holds(cell, node) {
        rings.is_out(node.u, node.v, node.v, margin) or any row in rows { row.tooth == cell.row }
      }
    } by {
      outside_without_row(rows, rings, @rows, margin, cell.row, node)
    }
  }

  kept
}

fn Cells.clip_row(self, row: Row, rings: ProofOnly<Rings>, margin: u8) -> List<Clipped> {
  proved require rings.are_closed(), is_row_of(row, rings, @rows, margin)

  claim is_ascending(result)
  claim every each in result {
    each.cell.row == row.tooth and @is_rightly_kept(each, rings, margin)
  }

  claim every cell: Cell {
    if cell.row == row.tooth and @is_needed(cell, rings, margin) { has_cell(result, cell) }
  }

  heights = @rows.tooth(row.tooth)
  clear = row.rings.surely_in(heights, margin)
  touched = row.rings.maybe_in(heights, margin)
  spec low = heights.start
  spec high = heights.end - 1
  prove low == @rows.start(row.tooth) and high == low + @rows.width - 1
  prove every u: Int {
    if covers(touched, u) {
      not rings.is_out(u, low, high, margin + 1)
    } else {
      rings.is_out(u, low, high, margin)
    }
  } by {
    same_outside(row, rings, @rows, margin, u, low, high, margin)
    same_outside(row, rings, @rows, margin, u, low, high, margin + 1)
  }

  prove every u: Int {
    if covers(clear, u) {
      rings.is_clear(u, low, high, margin)
    } else {
      not rings.is_clear(u, low, high, margin + 1)
    }
  } by {
    same_edges(row, rings, @rows, margin, u, low, high, margin)
    same_edges(row, rings, @rows, margin, u, low, high, margin + 1)
  }

  columns = @columns.teeth_meeting_any(touched)
  kept = columns.map(column => Clipped {
    cell: Cell { row: row.tooth, column },
    is_whole: encloses(clear, @columns.tooth(column)),
  })

  prove every each in kept { @is_rightly_kept(each, rings, margin) } by {
    prove @columns.meets_any(each.cell.column, touched)
    prove every span in touched {
      if @columns.meets(each.cell.column, span.start, span.end) {
        @may_touch(each.cell, rings, margin + 1)
      }
    } by {
      u = max(span.start, @columns.start(each.cell.column))
      prove covers(touched, u) and @columns.holds(each.cell.column, u)
    }

    prove every node: Node {
      if each.is_whole and @holds(each.cell, node) {
        rings.is_clear(node.u, node.v, node.v, margin)
      }
    } by {
      clear_all_the_way(rings, node, low, high, margin)
    }
  }

  prove every cell: Cell {
    if cell.row == row.tooth and @is_needed(cell, rings, margin) { has_cell(kept, cell) }
  } by {
    prove every node: Node {
      if @holds(cell, node) and not rings.is_out(node.u, node.v, node.v, margin) {
        @columns.meets_any(cell.column, touched)
      }
    } by {
      if not covers(touched, node.u) { out_all_the_way(rings, node, low, high, margin) }
    }

    prove columns.has(cell.column)
  }

  kept
}

// Each cell that's needed is kept, and none twice.
pub spec fn Cells.are_clipped_to(self, kept: [Clipped], rings: Rings, margin: Int) -> Bool {
  is_ascending(kept)
    and every each in kept { @is_rightly_kept(each, rings, margin) }
    and every cell: Cell {
      if @is_needed(cell, rings, margin) { has_cell(kept, cell) }
    }
}

// Some node of the cell is in the region, or within the margin of an edge that keeps it out.
spec fn Cells.is_needed(self, cell: Cell, rings: Rings, margin: Int) -> Bool {
  any node: Node {
    @holds(cell, node) and not rings.is_out(node.u, node.v, node.v, margin)
  }
}

// The cell may touch the region. If it's whole, all of it is clear, and if it isn't, some of it
// isn't clear by one more unit.
spec fn Cells.is_rightly_kept(self, kept: Clipped, rings: Rings, margin: Int) -> Bool {
  low = @rows.start(kept.cell.row)
  @may_touch(kept.cell, rings, margin + 1)
    and if kept.is_whole {
      every node: Node {
        if @holds(kept.cell, node) { rings.is_clear(node.u, node.v, node.v, margin) }
      }
    } else {
      any u: Int {
        @columns.holds(kept.cell.column, u)
          and not rings.is_clear(u, low, low + @rows.width - 1, margin + 1)
      }
    }
}

spec fn Cells.may_touch(self, cell: Cell, rings: Rings, margin: Int) -> Bool {
  low = @rows.start(cell.row)
  any u: Int {
    @columns.holds(cell.column, u) and not rings.is_out(u, low, low + @rows.width - 1, margin)
  }
}

spec fn is_ascending(kept: [Clipped]) -> Bool {
  every i in 0..kept.size {
    every j in 0..i { comes_before(kept[j].cell, kept[i].cell) }
  }
}

spec fn comes_before(a: Cell, b: Cell) -> Bool {
  a.row < b.row or (a.row == b.row and a.column < b.column)
}

spec fn has_cell(kept: [Clipped], cell: Cell) -> Bool {
  any each in kept { each.cell == cell }
}
