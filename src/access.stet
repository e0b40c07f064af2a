// Who is calling, and what they may do. Handlers don't test the caller themselves.
import codec
import json { Json }
import server/auth
import server/config
import server/http
import ./state { database }

pub type Role = clerk | controller | analyst
pub Role is Json

// The library's role for an admin, who signs in by a token in ADMIN_TOKENS and has no Role.
pub const admin_level = 1

// This keeps a key's holder from sharing a caller's id with an admin of the same name.
const holder_prefix = "holder:"

pub fn caller_id_of(holder: Str) -> Text { holder_prefix + holder }

pub fn sign_in(admins: config.Tokens, request: http.SignInRequest) -> auth.SignIn<Text> {
  if auth.verify_token(request.bearer(), admins) is some(proof) {
    return auth.by_proof(proof, admin_level)
  }

  auth.by_hash(request.bearer(), hash => {
    (holder, _) = database.state().keys.find(it => it.hash, codec.hex(hash)) else return :unknown
    :found(caller_id_of(holder), 0)
  })
}
