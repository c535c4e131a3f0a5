// Reads the staff's tokens from STAFF_TOKENS.
import json
import settings
import server/config
import ./protocol

const min_size = 16                                      // A shorter token could be guessed.
const max_size = protocol.max_line_size - "STAFF ".size  // A longer one could never be sent.

// No error shows any part of the setting, since even a name may be a token in the wrong place.
pub fn load() -> config.Tokens {
  setting = settings.secret("STAFF_TOKENS")
  if setting is some(given)
      and not sizes_in(given.expose()).all(size => min_size <= size <= max_size) {
    fail config.invalid("STAFF_TOKENS", "each token has to be {min_size} to {max_size} bytes")
  }

  // The library's messages give its own limits for a token, which are wider.
  config.tokens_from_env("STAFF_TOKENS") catch _ {
    var message: LogLine = if setting is none { "it isn't set. It" } else { "it" }
    message.add(" has to be name:token pairs separated by commas, or \{\} for none, in UTF-8.")
    message.add(" A name has 1 to 255 bytes, and a token has {min_size} to {max_size} bytes.")
    message.add(" Neither can contain line breaks or have spaces around it,")
    message.add(" and no token can be repeated. For a token with a quote or a comma,")
    message.add(" use the JSON form, \{\"TOKEN\":\"name\"\}, and write any \} as \\u007d")
    fail config.invalid("STAFF_TOKENS", message)
  }
}

// config.Tokens keeps only hashes, so the tokens are measured here. Other mistakes are left to it.
fn sizes_in(setting: Str) -> List<Size> {
  if not setting.trim().starts_with("\{") {
    return setting.split(',').filter_map(pair => pair.cut(':').1?.size)
  }

  names = json.try_decode<Map<Text, Text>>(setting)
    else fail config.invalid("STAFF_TOKENS", "its JSON has to give each token one name")
  names.map((token, _) => token.size)
}
