// Steps that the tests of the whole server share.
import json
import server/scenarios { TestClient, anonymous, as_user }

pub const clerk_settings: List<Text> = ["CLERK_NAME=clerk", "CLERK_PASSWORD=clerk password"]

pub fn log_in(name: Str) -> TestClient {
  body = json.object().put("name", name).put("password", "{name} password").finish()
  as_user(name).with_login(anonymous().post("/login", body))
}

// Returns the new item's id.
pub fn add_item(clerk: TestClient, title: Str) -> Text {
  clerk.post("/items", json.object().put("title", title).finish()).text_at("id")
}
