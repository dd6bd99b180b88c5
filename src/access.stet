// Who a client is. The name of its token in TOKENS gives its role.

import json
import net
import settings
import siphash { siphash }
import server/auth_throttle
import server/config { Tokens }
import ./desk { mix_count, MixIndex }
import ./protocol

// A client is a stranger until it has signed in.
pub type Role = stranger | engineer | performer(MixIndex)

// Tells one valid token from another, since several may have the same role.
pub type TokenId = u64

pub fn id_of_token(token: Str) -> TokenId { siphash([0; 16], token) }

fn role_named(name: Str) -> Role? {
  if name == "engineer" { return :engineer }
  number = try (try name.strip_prefix("mix")).parse_digits(10)
  :performer(try MixIndex.of(number - 1))
}

pub fn read_tokens() -> Tokens {
  tokens = config.tokens_from_env("TOKENS")
  if tokens.names().any(name => role_named(name) is none) {
    fail settings.invalid("TOKENS", "each name has to be engineer, or mix1 to mix{mix_count}")
  }

  if not tokens_as_written().all(protocol.fits_in_hello) {
    fail settings.invalid("TOKENS", "each token has to be one word that fits in a hello line")
  }

  tokens
}

// `Tokens` only keeps hashes, so this reads the setting again, in either of its forms.
fn tokens_as_written() -> List<Text> {
  setting = (settings.secret("TOKENS") else panic("it has just been read")).expose()
  if setting.trim().starts_with("\{") {
    names = json.decode_strict<Map<Text, Text>>(setting) catch _ {
      fail settings.invalid("TOKENS", "it isn't valid JSON")
    }

    return names.keys()
  }

  setting.split(',').map(entry => entry.cut(':').1 else panic("each entry has a name and a token"))
}

pub fn role_of_token(socket: net.ConnId, token: Str, tokens: Tokens) -> Role? {
  :valid(name) = auth_throttle.verify_token_text(socket, token, tokens) else return none
  role_named(name)
}
