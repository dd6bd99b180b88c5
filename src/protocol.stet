// Turns lines into requests, and syncs and updates into lines. README.md describes the protocol.

import codec
import ./block { Block, Field }
import ./desk { block_count, BlockNumber, Desk, Edit, FieldId, MixIndex }
import ./digest { Digest, SessionKey }
import ./refusal { Refusal }
import ./session { Digests, Sync }
import ./shift { Amount, InputNumber, Shift }
import ./show { is_scene_name, SceneName }
import ./watcher { Update }

pub const max_line_size = 2048  // including the line ending

// The client may be speaking some other protocol, so this ends its connection.
pub data UnknownCommand {}

pub type EngineerRequest =
  | set(Edit)
  | mark(FieldId, is_safe: Bool)
  | show(MixIndex, BlockNumber)
  | store(SceneName)
  | recall(SceneName)
  | delete(SceneName)
  | scenes
  | watch
  | seen(update_number: Int)
  | ping

pub type TabletRequest =
  | report(Digests)
  | acknowledge(sync_number: Int)
  | set(Edit)
  | others(Shift)
  | get(FieldId)
  | watch
  | seen(update_number: Int)
  | ping

pub spec fn TabletRequest.stays_within(self, mix: MixIndex) -> Bool {
  match self {
    :set(change) => change.id.mix == mix
    :get(id) => id.mix == mix
    else => true
  }
}

// What a request may change on disk, which decides when its turn comes.
pub type Effect = nothing | mixes | scenes

pub fn effect_of(line: [u8]) -> Effect {
  command = line.words().first() else return :nothing
  match command {
    "set" | "others" | "safe" | "unsafe" | "recall" => :mixes
    "store" | "delete" => :scenes
    else => :nothing
  }
}

// Returns the token in a client's first line.
pub fn parse_hello(line: Str) -> Text fails UnknownCommand {
  ["hello", token] = line.words().list() else fail UnknownCommand {}
  token
}

// Whether a client could send this token, in a line that ends with a bare line feed.
pub fn fits_in_hello(token: Str) -> Bool {
  line = "hello {token}\n"
  parsed = parse_hello(line) catch _ { return false }
  parsed == token and line.size <= max_line_size
}

pub fn parse_engineer_request(line: Str) -> EngineerRequest fails UnknownCommand | Refusal {
  match line.words().list() {
    ["set", mix, number, field, value] =>
      :set(parse_edit(parse_field_id(parse_mix(mix), number, field), value))
    ["show", mix, number] => :show(parse_mix(mix), parse_block_number(number))
    ["safe", mix, number, field] => :mark(parse_field_id(parse_mix(mix), number, field), true)
    ["unsafe", mix, number, field] => :mark(parse_field_id(parse_mix(mix), number, field), false)
    ["store", name] => :store(parse_scene_name(name))
    ["recall", name] => :recall(parse_scene_name(name))
    ["delete", name] => :delete(parse_scene_name(name))
    ["scenes"] => :scenes
    ["watch"] => :watch
    ["seen", number] => :seen(parse_count(number))
    ["ping"] => :ping
    else => fail UnknownCommand {}
  }
}

// A tablet's lines name no mix. Every field in them is in its own, which is `mix`.
pub fn parse_tablet_request(line: Str, mix: MixIndex) -> TabletRequest
    fails UnknownCommand | Refusal {
  claim if succeeds { result.stays_within(mix) }

  words = line.words().list()
  match words {
    ["have", ..] => :report(parse_report(words[1..]))
    ["ack", number] => :acknowledge(parse_count(number))
    ["set", number, field, value] => :set(parse_edit(parse_field_id(mix, number, field), value))
    ["others", number, amount] => :others(parse_shift(number, amount))
    ["get", number, field] => :get(parse_field_id(mix, number, field))
    ["watch"] => :watch
    ["seen", number] => :seen(parse_count(number))
    ["ping"] => :ping
    else => fail UnknownCommand {}
  }
}

// The number of a sync or an update.
fn parse_count(word: Str) -> Int fails UnknownCommand {
  word.parse_digits(10) else fail UnknownCommand {}
}

// Each entry is BLOCK:DIGEST.
fn parse_report(entries: [Str]) -> Digests fails Refusal {
  var held: Digests = [none; block_count]
  for entry in entries {
    (number_word, digest_word) = entry.cut(':')
    number = parse_block_number(number_word)
    if held[number] is not none { fail :bad_report }
    held[number] = parse_digest(digest_word else fail :bad_report) else fail :bad_report
  }

  held
}

fn parse_digest(word: Str) -> Digest? {
  bytes = try codec.from_hex(word)
  if bytes.size == 8 { bytes.be64(0) } else { none }
}

fn parse_mix(word: Str) -> MixIndex fails Refusal {
  number = word.parse_digits(10) else fail :no_such_mix
  MixIndex.of(number - 1) else fail :no_such_mix
}

fn parse_block_number(word: Str) -> BlockNumber fails Refusal {
  number = word.parse_digits(10) else fail :no_such_block
  BlockNumber.of(number) else fail :no_such_block
}

fn parse_field_id(mix: MixIndex, number_word: Str, field_word: Str) -> FieldId fails Refusal {
  number = parse_block_number(number_word)
  field = Field.from_name(field_word) else fail :no_such_field
  FieldId { mix, number, field }
}

fn parse_edit(id: FieldId, value_word: Str) -> Edit fails Refusal {
  value = value_word.to_int() else fail :bad_value
  Edit.checked(id, value) else fail :bad_value
}

fn parse_shift(number_word: Str, amount_word: Str) -> Shift fails Refusal {
  spared = InputNumber.of(parse_block_number(number_word)) else fail :no_such_block
  amount = amount_word.to_int() else fail :bad_value
  Shift { spared, amount: Amount.of(amount) else fail :bad_value }
}

fn parse_scene_name(word: Str) -> SceneName fails Refusal {
  if is_scene_name(word) { word } else { fail :bad_name }
}

pub fn welcome_line(mix: MixIndex, key: SessionKey) -> Text { "mix {mix + 1} key {codec.hex(key)}" }

// A line for each block, and then one that ends the sync.
pub fn sync_lines(sync: Sync) -> Text {
  var lines = ""
  for number in 0..block_count {
    if sync.blocks[number] is some(block) { lines.add("{block_line(number, block)}\n") }
  }

  "{lines}sync {sync.number}"
}

// A line for each field, and then one that ends the update.
pub fn update_lines(update: Update, desk: Desk) -> Text {
  var lines = ""
  for id in update.fields.list() {
    parameter = desk.parameter(id)
    lines.add("now ")
    if update.scope is :console { lines.add("{id.mix + 1} ") }
    lines.add("{id.number} {id.field.name} {parameter.value}")
    lines.add(if parameter.is_safe { "*\n" } else { "\n" })
  }

  lines.add("update {update.number}")
  lines
}

pub fn block_line(number: BlockNumber, block: Block) -> Text {
  var line = "block {number}"
  for field in Field.all {
    line.add(" {field.name}={block.value(field)}")
    if block.is_safe(field) { line.add("*") }
  }

  line
}

pub fn scenes_line(names: [SceneName]) -> Text {
  var line = "scenes"
  for name in names { line.add(" {name}") }
  line
}
