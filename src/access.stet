// Who is on the crew, and who is a master. Everyone who's signed in may read everything.
import error
import json
import settings
import server/auth
import server/config
import server/http
import server/saved_state { Tx }

const electrician_role = 0
pub const master_role = 1

const min_token_bytes = 16

pub type Crew { masters: config.Tokens, electricians: config.Tokens }

pub fn Crew.from_settings() -> Crew {
  masters = read_tokens("MASTERS")
  electricians = if settings.has("ELECTRICIANS") {
    read_tokens("ELECTRICIANS")
  } else {
    config.empty_tokens()
  }

  // A shared token would let an electrician approve, and a shared name would blur who did what.
  if electricians.overlaps(masters) or electricians.names().any(name => masters.has(name)) {
    fail settings.invalid("ELECTRICIANS", "can't share a name or a token with MASTERS")
  }

  Crew { masters, electricians }
}

// The library only warns of a short token, and keeps just the hashes, so this measures them in the
// setting itself.
fn read_tokens(setting: Literal) -> config.Tokens {
  tokens = config.tokens_from_env(setting)
  written = settings.secret(setting) else panic("the library refuses a setting that isn't set")
  if token_sizes(written.expose()).any(size => size < min_token_bytes) {
    fail settings.invalid(setting, "can't have a token under {min_token_bytes} bytes")
  }

  tokens
}

// A setting that the library accepts is a JSON object from tokens to names, or name:token pairs.
fn token_sizes(written: Str) -> List<Int> {
  if written.trim().starts_with(`{`) {
    return json.decode<Map<Text, Text>>(written).map((token, _) => token.size)
  }

  written.split(',').map(pair => pair.cut(':').1?.size else panic("each pair has a colon"))
}

pub fn Crew.sign_in(self, request: http.SignInRequest) -> auth.SignIn<Text> {
  if auth.verify_token(request.bearer(), @masters) is some(proof) {
    return auth.by_proof(proof, master_role)
  }

  auth.by_proof(auth.verify_token(request.bearer(), @electricians), electrician_role)
}

// A route that takes `Staff` has already checked this. Asking again in the change covers any other.
pub fn check_master(tx: Tx) {
  if tx.role < master_role { fail error.forbidden("only a master can do that") }
}
