// Turns lines into requests, and blocks into lines. README.md describes the protocol.

import ./block { Block, Edit, Field }
import ./desk { BlockNumber, MixIndex }
import ./refusal { Refusal }
import ./show { is_scene_name, SceneName }

pub const max_line_size = 2048  // including the line ending

// The client may be speaking some other protocol, so this ends its connection.
pub data UnknownCommand {}

pub type EngineerRequest =
  | set(MixIndex, BlockNumber, Edit)
  | mark(MixIndex, BlockNumber, Field, is_safe: Bool)
  | show(MixIndex, BlockNumber)
  | store(SceneName)
  | recall(SceneName)
  | delete(SceneName)
  | scenes

// Returns the token in a client's first line.
pub fn parse_hello(line: Str) -> Text fails UnknownCommand {
  ["hello", token] = line.words().list() else fail UnknownCommand {}
  token
}

pub fn parse_engineer_request(line: Str) -> EngineerRequest fails UnknownCommand | Refusal {
  match line.words().list() {
    ["set", mix, number, field, value] =>
      :set(parse_mix(mix), parse_block_number(number), parse_edit(field, value))
    ["show", mix, number] => :show(parse_mix(mix), parse_block_number(number))
    ["safe", mix, number, field] =>
      :mark(parse_mix(mix), parse_block_number(number), parse_field(field), true)
    ["unsafe", mix, number, field] =>
      :mark(parse_mix(mix), parse_block_number(number), parse_field(field), false)
    ["store", name] => :store(parse_scene_name(name))
    ["recall", name] => :recall(parse_scene_name(name))
    ["delete", name] => :delete(parse_scene_name(name))
    ["scenes"] => :scenes
    else => fail UnknownCommand {}
  }
}

fn parse_mix(word: Str) -> MixIndex fails Refusal {
  number = word.parse_digits(10) else fail :no_such_mix
  MixIndex.of(number - 1) else fail :no_such_mix
}

fn parse_block_number(word: Str) -> BlockNumber fails Refusal {
  number = word.parse_digits(10) else fail :no_such_block
  BlockNumber.of(number) else fail :no_such_block
}

fn parse_field(word: Str) -> Field fails Refusal { Field.from_name(word) else fail :no_such_field }

fn parse_edit(field_word: Str, value_word: Str) -> Edit fails Refusal {
  field = parse_field(field_word)
  value = value_word.to_int() else fail :bad_value
  Edit.checked(field, value) else fail :bad_value
}

fn parse_scene_name(word: Str) -> SceneName fails Refusal {
  if is_scene_name(word) { word } else { fail :bad_name }
}

pub fn block_line(number: BlockNumber, block: Block) -> Text {
  var line = "block {number}"
  for field in Field.all {
    line.add(" {field.name}={block.value(field)}")
    if block.is_safe(field) { line.add("*") }
  }

  line
}

pub fn scenes_line(names: [SceneName]) -> Text {
  var line = "scenes"
  for name in names { line.add(" {name}") }
  line
}
