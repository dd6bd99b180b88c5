// A set of the console's fields. It has a bit for each, however many changes it has to remember.

import bitset { BitSet }
import ./block { Field, field_count }
import ./desk { block_count, FieldId, mix_count }

const fields_per_mix = block_count * field_count
const fields_per_desk = mix_count * fields_per_mix

// Positions go in order of mix, block and field.
type Position = Int where 0 <= it < fields_per_desk

fn position_of(id: FieldId) -> Position {
  id.mix * fields_per_mix + id.number * field_count + Int(id.field)
}

fn field_at(position: Position) -> FieldId {
  FieldId {
    mix: position / fields_per_mix,
    number: position % fields_per_mix / field_count,
    field: Field.all[position % field_count],
  }
}

pub type FieldSet { positions: BitSet }
  claim every position: Int {
    if @positions.has(position) { 0 <= position < fields_per_desk }
  }

pub fn FieldSet.new() -> FieldSet {
  claim every id: FieldId { not result.has(id) }

  FieldSet { positions: BitSet() }
}

pub fn FieldSet.everything() -> FieldSet {
  claim every id: FieldId { result.has(id) }

  FieldSet { positions: BitSet().complement(fields_per_desk) }
}

pub fn FieldSet.has(self, id: FieldId) -> Bool { @positions.has(position_of(id)) }

pub fn FieldSet.is_empty(self) -> Bool {
  claim result == every id: FieldId { not @has(id) }

  first = @positions.first_from(0) else return true
  prove @has(field_at(first))
  false
}

pub fn FieldSet.add(edit self, id: FieldId) {
  claim every other: FieldId { @has(other) == ((old self).has(other) or other == id) }

  @positions.add(position_of(id))
}

pub fn FieldSet.add_all(edit self, other: FieldSet) {
  claim every id: FieldId { @has(id) == ((old self).has(id) or other.has(id)) }

  @positions.add_all(other.positions)
}

pub fn FieldSet.filter(self, keep: fn(FieldId) -> Bool) -> FieldSet {
  claim every id: FieldId { result.has(id) == (@has(id) and keep(id)) }

  ids = @list()
  var kept = FieldSet()
  for at, id in ids {
    invariant every other: FieldId { kept.has(other) == (ids[..at].has(other) and keep(other)) }

    if keep(id) { kept.add(id) }
  }

  kept
}

// The fields are in order of mix, block and field.
pub fn FieldSet.list(self) -> List<FieldId> {
  claim every id: FieldId { result.has(id) == @has(id) }

  @positions.list().map(position => field_at(position))
}
