test "an engineer's numbers are checked at both ends of their ranges" {
  expect parse_engineer_request("set 1 0 level -900")
    == :set(Edit { id: FieldId { mix: 0, number: 0, field: :level }, value: -900 })
  expect parse_engineer_request("set 32 64 high 150")
    == :set(Edit { id: FieldId { mix: 31, number: 64, field: :high }, value: 150 })

  expect parse_engineer_request("show {each("0", "33", "-1", "x")} 0") fails Refusal.no_such_mix
  expect parse_engineer_request("show 1 {each("65", "-1")}") fails Refusal.no_such_block
  expect parse_engineer_request("set 1 0 gain 0") fails Refusal.no_such_field
  value = each("-901", "101", "65536", "1.5", "99999999999999999999")
  expect parse_engineer_request("set 1 0 level {value}") fails Refusal.bad_value
}

expect parse_engineer_request(each("", "show 1", "show 1 1 1", "SHOW 1 1")) fails UnknownCommand {}

test "a scene's name is one printable word of up to 64 bytes" {
  name = each("a", "Café-2", "x".repeat(64))
  expect parse_engineer_request("store {name}") is :store(parsed) and parsed == name
  expect parse_engineer_request("store {each("x".repeat(65), "a\0b")}") fails Refusal.bad_name
}

fn parse_on_first_mix(line: Str) -> TabletRequest { parse_tablet_request(line, 0) }

test "a report has each block once, with a digest of 16 hex digits" {
  var held: Digests = [none; block_count]
  expect parse_on_first_mix("have") == :report(held)
  held[0] = 1
  held[64] = 0xffff_ffff_ffff_fffe
  expect parse_on_first_mix("have 64:fffffffffffffffe 0:0000000000000001") == :report(held)

  bad = each("1", "1:", "1:01", "1:000000000000000g", "1:0000000000000001 1:0000000000000001")
  expect parse_on_first_mix("have {bad}") fails Refusal.bad_report
  expect parse_on_first_mix("have 65:0000000000000001") fails Refusal.no_such_block
}

expect parse_on_first_mix(
  each("ack", "ack x", "ack -1", "get 1", "get 2 1 pan")
) fails UnknownCommand {}

test "watch takes nothing, and seen takes one number" {
  line = each("watch 1", "seen", "seen x", "seen -1", "seen 1 1")
  expect parse_on_first_mix(line) fails UnknownCommand {}
  expect parse_engineer_request(line) fails UnknownCommand {}
}

test "others takes an input, and then an amount of up to 200 either way" {
  (spared, amount) = (each(1, 64), each(-200, 0, 200))
  expect parse_on_first_mix("others {spared} {amount}") == :others(Shift { spared, amount })
}

test "others has its block checked before its amount" {
  (block, amount) = (each("0", "65", "-1", "x"), each("-201", "201", "x", "99999999999999999999"))
  expect parse_on_first_mix("others {block} {amount}") fails Refusal.no_such_block
  expect parse_on_first_mix("others 1 {amount}") fails Refusal.bad_value
}

expect parse_on_first_mix(each("others", "others 0", "others 0 0 0")) fails UnknownCommand {}

// The ranges are README.md's.
test "each field takes the values in its range, and no others" {
  (name, lowest, highest) = each(
    ("level", -900, 100),
    ("pan", -100, 100),
    ("mute", 0, 1),
    ("low", -150, 150),
    ("mid", -150, 150),
    ("high", -150, 150),
  )
  inside = each(lowest, highest)
  expect parse_on_first_mix("set 0 {name} {inside}") is :set(change)
    and change.id.number == 0
    and change.id.field.name == name
    and change.value == inside
  expect parse_on_first_mix("set 0 {name} {each(lowest - 1, highest + 1)}") fails Refusal.bad_value
}

test "a request names the mix, block, field and value that were sent" (change: Edit) {
  id = change.id
  FieldId { mix, number, field } = id
  control = "{number} {field.name}"
  expect parse_engineer_request("set {mix + 1} {control} {change.value}") == :set(change)
  expect parse_engineer_request("safe {mix + 1} {control}") == :mark(id, true)
  expect parse_engineer_request("unsafe {mix + 1} {control}") == :mark(id, false)
  expect parse_engineer_request("show {mix + 1} {number}") == :show(mix, number)
  expect parse_tablet_request("set {control} {change.value}", mix) == :set(change)
  expect parse_tablet_request("get {control}", mix) == :get(id)
}

test "only a request that may change what's saved has an effect" {
  (line, effect) = each(
    ("store a", Effect.scenes),
    (" delete\ta", Effect.scenes),
    ("set 7 pan 5", Effect.mixes),
    ("others 1 -30", Effect.mixes),
    ("safe 1 7 pan", Effect.mixes),
    ("unsafe 1 7 pan", Effect.mixes),
    ("recall a", Effect.mixes),
  )
  expect effect_of(line) == effect
  expect effect_of(
    each("", "hello store", "have", "ack 1", "get 7 pan", "show 1 7", "scenes", "ping")
  ) == :nothing
  expect effect_of(each("watch", "seen 1")) == :nothing
}
