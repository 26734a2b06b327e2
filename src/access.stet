// Who is on the crew, and who is a master. Everyone who's signed in may read everything.
import error
import settings
import server/auth
import server/config
import server/http
import server/saved_state { Tx }

const electrician_role = 0
pub const master_role = 1

pub type Crew { masters: config.Tokens, electricians: config.Tokens }

// Each setting is a list of name:token pairs.
pub fn Crew.from_settings() -> Crew {
  masters = config.tokens_from_env("MASTERS")
  electricians = if settings.has("ELECTRICIANS") {
    config.tokens_from_env("ELECTRICIANS")
  } else {
    config.empty_tokens()
  }

  // A shared token would let an electrician approve, and a shared name would blur who did what.
  if electricians.overlaps(masters) or electricians.names().any(name => masters.has(name)) {
    fail settings.invalid("ELECTRICIANS", "can't share a name or a token with MASTERS")
  }

  Crew { masters, electricians }
}

pub fn Crew.sign_in(self, request: http.SignInRequest) -> auth.SignIn<Text> {
  if auth.verify_token(request.bearer(), @masters) is some(proof) {
    return auth.by_proof(proof, master_role)
  }

  auth.by_proof(auth.verify_token(request.bearer(), @electricians), electrician_role)
}

// A route that takes `Staff` has already checked this. Asking again in the change covers any other.
pub fn check_master(tx: Tx) {
  if tx.role < master_role { fail error.forbidden("only a master can do that") }
}
