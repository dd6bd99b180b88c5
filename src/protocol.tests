test "an engineer's numbers are checked at both ends of their ranges" {
  expect parse_engineer_request("set 1 0 level -900")
    == :set(0, 0, Edit { field: :level, value: -900 })
  expect parse_engineer_request("set 32 64 high 150")
    == :set(31, 64, Edit { field: :high, value: 150 })

  expect parse_engineer_request("show {each("0", "33", "-1", "x")} 0") fails Refusal.no_such_mix
  expect parse_engineer_request("show 1 {each("65", "-1")}") fails Refusal.no_such_block
  expect parse_engineer_request("set 1 0 gain 0") fails Refusal.no_such_field
  value = each("-901", "101", "65536", "1.5", "99999999999999999999")
  expect parse_engineer_request("set 1 0 level {value}") fails Refusal.bad_value
}

expect parse_engineer_request(each("", "show 1", "show 1 1 1", "SHOW 1 1")) fails UnknownCommand {}

test "a scene's name is one printable word of up to 64 bytes" {
  name = each("a", "Café-2", "x".repeat(64))
  expect parse_engineer_request("store {name}") is :store(parsed) and parsed == name
  expect parse_engineer_request("store {each("x".repeat(65), "a\0b")}") fails Refusal.bad_name
}
