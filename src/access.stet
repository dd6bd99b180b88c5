// Who a client is. The name of its token in TOKENS gives its role.

import net
import settings
import server/auth_throttle
import server/config { Tokens }
import ./desk { mix_count, MixIndex }

// A client is a stranger until it has signed in.
pub type Role = stranger | engineer | performer(MixIndex)

// Strangers get enough for every tablet to reconnect at once, as after the wireless drops out.
const max_strangers = 512
const max_per_signed_in_role = 8

pub const max_clients = max_strangers + (1 + mix_count) * max_per_signed_in_role

// Each role has its own share of the connections, so that none can crowd out another.
pub fn Role.max_clients(self) -> Int {
  if self is :stranger { max_strangers } else { max_per_signed_in_role }
}

fn role_named(name: Str) -> Role? {
  if name == "engineer" { return :engineer }
  number = try (try name.strip_prefix("mix")).parse_digits(10)
  :performer(try MixIndex.of(number - 1))
}

pub fn read_tokens() -> Tokens {
  tokens = config.tokens_from_env("TOKENS")
  if tokens.names().any(name => role_named(name) is none) {
    fail settings.invalid("TOKENS", "each name has to be engineer, or mix1 to mix{mix_count}")
  }

  tokens
}

pub fn role_of_token(socket: net.ConnId, token: Str, tokens: Tokens) -> Role? {
  :valid(name) = auth_throttle.verify_token_text(socket, token, tokens) else return none
  role_named(name)
}
