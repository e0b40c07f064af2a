// Helpers for the tests that run the real server.
import json
import server/scenarios { TestClient, as_user }
import ./main

const admin_token = "an-admin-token-for-tests"

// The clock starts on 1 March 2027, just after 17:00 in Singapore.
pub fn with_server(scene: fn()) {
  scenarios.run(main.main, settings: ["ADMIN_TOKENS=root:{admin_token}"], scene)
}

pub fn admin() -> TestClient {
  as_user("root").with_header("authorization", "Bearer {admin_token}")
}

pub fn holder(name: Str, role: Str) -> TestClient {
  body = json.object().put("name", name).put("role", role).finish()
  as_user(name).with_login(admin().post("/keys", body), "key")
}
