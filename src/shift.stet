// A performer's "more me" control, which moves all of a mix's inputs but one by the same amount.

import ./block { Edit, Field }
import ./desk { block_count, BlockNumber, Mix }
import ./refusal { Refusal }

pub type InputNumber = Int where 1 <= it < block_count
pub type Amount = Int where -200 <= it <= 200  // in tenths of a decibel

pub data Shift { spared: InputNumber, amount: Amount }

const off = Field.level.lowest

// An edit for each block whose level moves, and none for the rest.
pub type Moves = [Edit?; block_count]

// Fails if any level would go over the top.
pub fn Shift.moves_in(self, mix: Mix) -> Moves fails Refusal {
  var moves: Moves = [none; block_count]
  for number in 1..block_count {
    level = mix.blocks[number].value(:level)
    if number == @spared or level <= off or @amount == 0 { continue }
    moves[number] = Edit.checked(:level, max(Int(level) + @amount, off)) else fail :bad_value
  }

  moves
}
