// A parameter block: the settings of one input, or of the master, in one monitor mix.

// Levels and EQ gains are in tenths of a decibel. Pan runs from left to right.
pub table Field | lowest: i16 | highest: i16 | initial: i16 {
  level         | -900        | 100          | -900
  pan           | -100        | 100          | 0
  mute          | 0           | 1            | 0
  low           | -150        | 150          | 0
  mid           | -150        | 150          | 0
  high          | -150        | 150          | 0
}

pub const field_count = 6

// `is_safe` is the engineer's mark that recalls must leave this parameter alone.
pub data Parameter { value: i16, is_safe: Bool = false }

// The parameters are in the order of Field's cases.
pub data Block { parameters: [Parameter; field_count] }

pub fn Block.new() -> Block {
  var block = Block { parameters: [Parameter { value: 0 }; field_count] }
  for field in Field.all { block.parameters[Int(field)].value = field.initial }
  block
}

pub fn Block.value(self, field: Field) -> i16 { @parameters[Int(field)].value }

pub fn Block.is_safe(self, field: Field) -> Bool { @parameters[Int(field)].is_safe }

// Both blocks have the same marks, and the same value in every field that isn't recall-safe.
pub spec fn match_apart_from_safe(a: Block, b: Block) -> Bool {
  every at in 0..field_count {
    a.parameters[at].is_safe == b.parameters[at].is_safe
      and (a.parameters[at].is_safe or a.parameters[at].value == b.parameters[at].value)
  }
}

pub fn Block.set(edit self, field: Field, value: i16) {
  claim @value(field) == value
  claim if @is_safe(field) { match_apart_from_safe(old self, self) }

  @parameters[Int(field)].value = value
}

pub fn Block.mark(edit self, field: Field, is_safe: Bool) {
  @parameters[Int(field)].is_safe = is_safe
}

// The marks stay as they are, a safe field keeps its value, and any other gets the stored one.
pub spec fn is_recalled(before: Block, stored: Block, after: Block) -> Bool {
  every at in 0..field_count {
    was = before.parameters[at]
    now = after.parameters[at]
    now.is_safe == was.is_safe
      and now.value == if was.is_safe { was.value } else { stored.parameters[at].value }
  }
}

pub fn Block.recall(edit self, stored: Block) {
  claim is_recalled(old self, stored, self)

  for at, edit parameter in @parameters {
    if not parameter.is_safe { parameter.value = stored.parameters[at].value }
  }
}
