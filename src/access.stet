// Who is calling. A maintainer is the server's `Staff`, and a test machine is merely `SignedIn`.
import settings
import server/auth
import server/config
import server/http

const machine_role = 0
pub const maintainer_role = 1

pub type Tokens { maintainers: config.Tokens, machines: config.Tokens }

pub fn Tokens.from_settings() -> Tokens {
  maintainers = config.tokens_from_env("MAINTAINER_TOKENS")
  machines = config.tokens_from_env("MACHINE_TOKENS")

  // The server takes two callers with one name to be the same.
  if machines.overlaps(maintainers) or machines.names().any(name => maintainers.has(name)) {
    fail settings.invalid("MACHINE_TOKENS", "shares a name or a token with MAINTAINER_TOKENS")
  }

  Tokens { maintainers, machines }
}

pub fn Tokens.sign_in(self, request: http.SignInRequest) -> auth.SignIn<Text> {
  if auth.verify_token(request.bearer(), @maintainers) is some(proof) {
    return auth.by_proof(proof, maintainer_role)
  }

  auth.by_proof(auth.verify_token(request.bearer(), @machines), machine_role)
}
