// Who a client is. The name of its token in TOKENS gives its role.

import net
import settings
import siphash { siphash }
import server/auth_throttle
import server/config { Tokens }
import ./desk { mix_count, MixIndex }

// A client is a stranger until it has signed in.
pub type Role = stranger | engineer | performer(MixIndex)

// Tells one valid token from another, since several may have the same role.
pub type TokenId = u64

pub fn id_of_token(token: Str) -> TokenId { siphash([0; 16], token) }

fn role_named(name: Str) -> Role? {
  if name == "engineer" { return :engineer }
  number = try (try name.strip_prefix("mix")).parse_digits(10)
  :performer(try MixIndex.of(number - 1))
}

pub fn read_tokens() -> Tokens {
  tokens = config.tokens_from_env("TOKENS")
  if tokens.names().any(name => role_named(name) is none) {
    fail settings.invalid("TOKENS", "each name has to be engineer, or mix1 to mix{mix_count}")
  }

  tokens
}

pub fn role_of_token(socket: net.ConnId, token: Str, tokens: Tokens) -> Role? {
  :valid(name) = auth_throttle.verify_token_text(socket, token, tokens) else return none
  role_named(name)
}
