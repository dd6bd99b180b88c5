// A parameter block: the settings of one input, or of the master, in one monitor mix.

import arrays

// Levels and EQ gains are in tenths of a decibel. Pan runs from left to right.
pub table Field | lowest: i16 | highest: i16 | initial: i16 {
  level         | -900        | 100          | -900
  pan           | -100        | 100          | 0
  mute          | 0           | 1            | 0
  low           | -150        | 150          | 0
  mid           | -150        | 150          | 0
  high          | -150        | 150          | 0
}

pub const field_count = 6

// A new value for one field.
pub data Edit { field: Field, value: i16 } where field.lowest <= value <= field.highest

pub fn Edit.checked(field: Field, value: Int) -> Edit? {
  claim (result is not none) == (field.lowest <= value <= field.highest)

  if field.lowest <= value <= field.highest { Edit { field, value: i16(value) } } else { none }
}

// The values are in the order of Field's cases.
pub data Block { values: [i16; field_count] }

pub fn Block.new() -> Block {
  Block { values: arrays.filled_by(at => Field.all[at].initial) }
}

pub fn Block.value(self, field: Field) -> i16 { @values[Int(field)] }

pub fn Block.apply(edit self, change: Edit) { @values[Int(change.field)] = change.value }
