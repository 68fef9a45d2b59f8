// Moves the pigment around inside a wash as it dries.
import ./pouring { Cell }

fn attraction(cell: Cell) -> Int { Int(cell.grains) * Int(cell.pull) }

// Returns the grains that end up on each cell. The wash's grains are shared out in proportion to
// what was poured on each cell times its pull, and what rounding leaves over goes on to the next.
pub fn settle(cells: [Cell]) -> List<Int> {
  claim result.size == cells.size

  // Not one grain is lost or made, and no cell gives up more than it had.
  claim result.sum() == cells.sum(cell => Int(cell.grains))
  claim every grains in result { grains >= 0 }

  total = cells.sum(cell => Int(cell.grains))
  whole = cells.sum(cell => attraction(cell))
  var settled = List<Int>(), carry = 0
  for at, cell in cells {
    invariant 0 <= carry and (carry < whole or carry == 0)
    invariant settled.sum() * whole + carry == total * cells[..at].sum(done => attraction(done))

    due = total * attraction(cell) + carry
    settled.push(due / whole)
    carry = due % whole
  }

  settled
}
