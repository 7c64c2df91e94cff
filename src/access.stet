// Who is calling, and which routes they may use.
import server/auth
import server/config
import server/http

// The rank that the library gives to the holders of ADMIN_TOKENS.
pub const admin_rank = 1

pub fn sign_in(admins: config.Tokens, request: http.SignInRequest) -> auth.SignIn<Text> {
  auth.by_proof(auth.verify_token(request.bearer(), admins), admin_rank)
}
