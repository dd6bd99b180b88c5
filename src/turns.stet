// Whose line is carried out next, or whose update is made. Tokens take turns, and so do the clients
// of each token, so that more connections don't get a token more turns.

import ./access { TokenId }
import ./hub { ClientId }

// The clients that haven't signed in have no token, and share one place in line.
type Party { token: TokenId?, clients: Deque<ClientId> }

pub type Turns { parties: Deque<Party> = Deque() }

pub fn Turns.new() -> Turns { Turns {} }

pub fn Turns.is_empty(self) -> Bool { @parties.is_empty() }

pub fn Turns.add(edit self, token: TokenId?, client: ClientId) {
  for at in 0..@parties.size {
    if @parties[at].token == token { return @parties[at].clients.push_back(client) }
  }

  @parties.push_back(Party { token, clients: Deque.of([client]) })
}

pub fn Turns.next(edit self) -> ClientId? {
  var party = try @parties.pop_front()
  client = party.clients.pop_front()
  if not party.clients.is_empty() { @parties.push_back(party) }
  client
}
