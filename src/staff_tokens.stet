// Reads the staff's tokens from STAFF_TOKENS.
import json
import settings
import server/config
import ./talk

const min_size = 16                                  // A shorter token could be guessed.
const max_size = talk.max_line_size - "STAFF ".size  // A longer one could never be sent.

// No error shows any part of the setting, since even a name may be a token in the wrong place.
pub fn load() -> config.Tokens {
  if settings.secret("STAFF_TOKENS") is some(setting)
      and not sizes_in(setting.expose()).all(size => min_size <= size <= max_size) {
    fail config.invalid("STAFF_TOKENS", "each token has to be {min_size} to {max_size} bytes")
  }

  config.tokens_from_env("STAFF_TOKENS")
}

// config.Tokens keeps only hashes, so the tokens are measured here. Other mistakes are left to it.
fn sizes_in(setting: Str) -> List<Size> {
  if not setting.trim().starts_with("\{") {
    return setting.split(',').filter_map(pair => pair.cut(':').1?.size)
  }

  names = json.try_decode<Map<Text, Text>>(setting)
    else fail config.invalid("STAFF_TOKENS", "its JSON has to give each token one name")
  names.map((token, _) => token.size)
}
