// A performer's "more me" control, which moves all of a mix's inputs but one by the same amount.

import ./block { Field }
import ./desk { block_count, BlockNumber, Desk, Edit, FieldId, Mix, MixIndex }
import ./refusal { Refusal }

pub type InputNumber = Int where 1 <= it < block_count
pub type Amount = Int where -200 <= it <= 200  // in tenths of a decibel

pub data Shift { spared: InputNumber, amount: Amount }

const off = Field.level.lowest

// An edit for each block whose level moves, and none for the rest.
pub type Moves = [Edit?; block_count]

// Where a block's level should end up, even if that's over the top.
pub spec fn Shift.wanted_level(self, number: BlockNumber, level: Int) -> Int {
  if number == 0 or number == @spared or level <= -900 { level } else { max(level + @amount, -900) }
}

pub spec fn Shift.would_move(self, mix: Mix, number: BlockNumber) -> Bool {
  level = mix.blocks[number].value(:level)
  @wanted_level(number, level) != level
}

pub spec fn Shift.fits(self, mix: Mix) -> Bool {
  every number: BlockNumber {
    if @would_move(mix, number) {
      @wanted_level(number, mix.blocks[number].value(:level)) <= 100
    }
  }
}

// Each level of this mix is where it should be, and no other value and no mark has changed.
pub spec fn is_shifted(before: Desk, mix: MixIndex, shift: Shift, after: Desk) -> Bool {
  every id: FieldId {
    was = before.parameter(id)
    now = after.parameter(id)
    if id.mix == mix and id.field is :level {
      now.is_safe == was.is_safe and now.value == shift.wanted_level(id.number, was.value)
    } else {
      now == was
    }
  }
}

pub fn Shift.moves_in(self, desk: Desk, mix: MixIndex) -> Moves fails Refusal {
  claim if @fits(desk.mixes[mix]) { succeeds } else { fails Refusal.bad_value }
  claim if succeeds {
    every number: BlockNumber {
      (result[number] is not none) == @would_move(desk.mixes[mix], number)
        and if result[number] is some(change) {
          change.id == (FieldId { mix, number, field: :level })
            and change.value == @wanted_level(number, desk.block(mix, number).value(:level))
        }
    }
  }

  var moves: Moves = [none; block_count]
  for number in 1..block_count {
    id = FieldId { mix, number, field: :level }
    level = desk.parameter(id).value
    if number == @spared or level <= off or @amount == 0 { continue }
    moves[number] = Edit.checked(id, max(Int(level) + @amount, off)) else fail :bad_value
  }

  moves
}
