type Token = Int where 0 <= it < 4

// Each step adds a new client of that token, or else takes a turn.
test "a token waits for at most one turn of each other, and its clients go in order" (
  steps: List<Token?>,
) {
  var turns = Turns(), waiting = List<(Token, ClientId)>()
  var gone_ahead = List.filled(4, List<Token>())  // who has had a turn while each token waited
  for id, step in steps + List<Token?>.filled(steps.size, none) {
    expect turns.is_empty() == waiting.is_empty()
    if step is some(token) {
      turns.add(if token == 0 { none } else { some(u64(token)) }, id)
      waiting.push((token, id))
    } else if turns.next() is some(client) {
      token = steps[client] else panic("that step added no client")
      oldest = waiting.find_where(it => it.0 == token) else panic("it has had its turn")
      expect waiting.remove(oldest) == (token, client)
      for other in 0..4 {
        if waiting.any(it => it.0 == other) {
          expect other == token or not gone_ahead[other].has(token)
          gone_ahead[other].push(token)
        }
      }

      gone_ahead[token].clear()
    }
  }

  expect waiting.is_empty()
}
