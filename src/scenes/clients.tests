// What every scene needs: clients who are signed in, ways to read their replies, and a restart.
import server/scenarios { anonymous, as_user, power_loss, Reply, start, TestClient }

pub fn sign_up(name: Str) -> TestClient {
  as_user(name).with_login(anonymous().post("/join", "name={name}&password={name}+password", :form))
}

pub fn log_in(name: Str) -> TestClient {
  as_user(name)
    .with_login(anonymous().post("/login", "name={name}&password={name}+password", :form))
}

// The same client, whose writes all have this idempotency key.
pub fn under_key(client: TestClient, key: Str) -> TestClient {
  client.with_header("idempotency-key", key)
}

pub fn is_conflict(reply: Reply, code: Str) -> Bool {
  reply.status() == 409 and reply.text_at("error") == code
}

// One field of each entry of a list in the reply.
pub fn column(reply: Reply, list: Str, field: Str) -> List<Text> {
  List.filled_by(reply.int_at("{list}.size"), at => reply.text_at("{list}.{at}.{field}"))
}

// Each entry of a list in the reply, as the JSON of these fields with spaces between them.
pub fn rows(reply: Reply, list: Str, fields: [Str]) -> List<Text> {
  List.filled_by(reply.int_at("{list}.size"), at => {
    fields.map(field => reply.json_at("{list}.{at}.{field}")).join(" ")
  })
}

pub fn restart_after_power_loss() {
  power_loss()
  start([])
}

// Checks it before and after a restart.
pub fn expect_lasting(checks: fn()) {
  checks()
  restart_after_power_loss()
  checks()
}
