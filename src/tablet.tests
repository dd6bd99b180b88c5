// A tablet for tests, written from README.md. It shares none of the server's code.
import codec
import siphash { siphash }

// A block's values in the order that they're sent, with none for each that's recall-safe.
pub type View = List<Int?>

pub data Tablet {
  key: [u8; 16]? = none,  // none until it has been welcomed on its current connection
  blocks: Map<Int, View> = Map(),
  acknowledged: Map<Int, View> = Map(),  // `blocks` as of its latest ack
  blocks_received: Int = 0,
  replies: List<Text> = [],
  acknowledged_at_last_request: Map<Int, View> = Map(),
}

// Takes a line from the server, and returns the line to send back, if any.
pub fn Tablet.hear(edit self, line: Str) -> Text? {
  words = line.words().list()
  match words {
    ["mix", _, "key", hex] => {
      var key = [u8(0); 16]
      for at, byte in (codec.from_hex(hex) else panic("a bad key")) { key[at] = byte }
      @key = key
      entries = @blocks.map((number, view) => " {number}:{digest(key, view)}")
      return "have{entries.join("")}\n"
    }
    ["block", number_word, ..] => {
      number = number_word.to_int() else panic("a bad block number")
      view = words[2..].map(parse_value)
      expect @blocks.get(number) != view  // It's never sent a block that it already has.
      @blocks[number] = view
      @blocks_received += 1
    }
    ["sync", number] => {
      @acknowledged = @blocks
      return "ack {number}\n"
    }
    else => @replies.push(line)
  }

  none
}

fn parse_value(word: Str) -> Int? {
  if word.ends_with("*") { return none }
  (word.cut('=').1 else "").to_int() else panic("a bad value")
}

fn digest(key: [u8; 16], view: View) -> Text {
  var bytes = List<u8>()
  for value in view {
    bytes.push(if value is none { 1 } else { 0 })
    bytes.put_be16(u16.wrap(value else 0))
  }

  codec.hex(siphash(key, bytes).be_bytes())
}
