// Counting frames in whole numbers.

import ./comb { Comb }
import ./edges { Node }
import ./rings { Rings }
import ./rows { rows_of }
import ./spans { encloses }

pub data Cell { row: Int, column: Int }

// There's a cell wherever a tooth along v meets a tooth along u.
pub data Cells { rows: Comb, columns: Comb }

// A cell that was kept. It's whole if it's in the region with a margin to spare.
pub data Clipped { cell: Cell, is_whole: Bool }

// Returns the cell that a node is in. A cell has its two lower borders, and not the two upper ones.
pub fn Cells.at(self, node: Node) -> Cell? {
  // So no node is in two cells.
  claim every cell: Cell { (result == cell) == @holds(cell, node) }

  // If the cells tile the plane, no node falls between them.
  claim if @rows.width == @rows.period and @columns.width == @columns.period { result is not none }

  Cell { row: try @rows.tooth_at(node.v), column: try @columns.tooth_at(node.u) }
}

spec fn Cells.holds(self, cell: Cell, node: Node) -> Bool {
  @rows.holds(cell.row, node.v) and @columns.holds(cell.column, node.u)
}

// Returns each cell that may touch the region, once, row by row.
pub fn Cells.clip(self, rings: Rings, margin: u8) -> List<Clipped> {
  var kept = List<Clipped>()
  for row in rows_of(rings, @rows, margin) {
    heights = @rows.tooth(row.tooth)
    clear = row.rings.surely_in(heights, margin)

    // One cell can meet several spans.
    var next_column = Int.min_value()
    for span in row.rings.maybe_in(heights, margin) {
      teeth = @columns.teeth_meeting(span)
      for column in max(teeth.start, next_column)..teeth.end {
        is_whole = encloses(clear, @columns.tooth(column))
        kept.push(Clipped { cell: Cell { row: row.tooth, column }, is_whole })
      }

      next_column = teeth.end
    }
  }

  kept
}
