// A tablet for tests, written from README.md. It shares none of the server's code.
import codec
import siphash { siphash }

// A block's values in the order that they're sent, with none for each that's recall-safe.
pub type View = List<Int?>

pub data Tablet {
  key: [u8; 16]? = none,  // none until it has been welcomed on its current connection
  blocks: Map<Int, View> = Map(),
  acknowledged: Map<Int, View> = Map(),  // `blocks` as of its latest ack
  blocks_received: Int = 0,
  replies: List<Text> = [],
  acknowledged_at_last_request: Map<Int, View> = Map(),
  is_watching: Bool = false,
  requests: Deque<Text> = Deque(),      // those that have yet to get a reply
  safe_values: Map<Text, Int> = Map(),  // by words such as "0 level"
  updates_received: Int = 0,
}

// Takes a line from the server, and returns the line to send back, if any.
pub fn Tablet.hear(edit self, line: Str) -> Text? {
  words = line.words().list()
  match words {
    ["mix", _, "key", hex] => {
      var key = [u8(0); 16]
      for at, byte in (codec.from_hex(hex) else panic("a bad key")) { key[at] = byte }
      @key = key
      entries = @blocks.map((number, view) => " {number}:{digest(key, view)}")
      return "have{entries.join("")}\n"
    }
    ["block", number_word, ..] => {
      number = number_word.to_int() else panic("a bad block number")
      view = words[2..].map(parse_value)
      expect @blocks.get(number) != view  // It's never sent a block that it already has.
      @blocks[number] = view
      @blocks_received += 1
      for word in words[2..] {
        (field, value) = word.cut('=')
        if value?.strip_suffix("*") is some(safe) {
          @safe_values["{number} {field}"] = number_in(safe)
        }
      }
    }
    ["sync", number] => {
      @acknowledged = @blocks
      return "ack {number}\n"
    }
    ["now", ..] => {
      (control, value) = line.trim_prefix("now ").cut_last(' ')
      @safe_values[control] = number_in((value else "").trim_suffix("*"))
    }
    ["update", number] => {
      @updates_received += 1
      return "seen {number}\n"
    }
    else => {
      @replies.push(line)
      if @requests.pop_front() is some(request) and line == "ok" { @keep_own_edit(request) }
    }
  }

  none
}

fn Tablet.keep_own_edit(edit self, request: Str) {
  match request.words().list() {
    ["set", number, field, value] => @safe_values["{number} {field}"] = number_in(value)
    ["others", named, amount] => for number in 1..=64 {
      if number != number_in(named) and edit @safe_values.get("{number} level") is some(level) {
        level = level_after_others(level, number_in(amount))
      }
    }
    else => {}
  }
}

// For any input but the one that's named.
pub fn level_after_others(level: Int, amount: Int) -> Int {
  if level == -900 or level + amount < -900 { -900 } else { level + amount }
}

fn number_in(word: Str) -> Int { word.to_int() else panic("a bad value") }

fn parse_value(word: Str) -> Int? {
  if word.ends_with("*") { return none }
  number_in(word.cut('=').1 else "")
}

fn digest(key: [u8; 16], view: View) -> Text {
  var bytes = List<u8>()
  for value in view {
    bytes.push(if value is none { 1 } else { 0 })
    bytes.put_be16(u16.wrap(value else 0))
  }

  codec.hex(siphash(key, bytes).be_bytes())
}
