// Callers, and the calls that many scenes make. A call is the admin's unless it takes a client.
import json
import server/scenarios { Reply, TestClient, as_user }
import /src/hosts { HostRow }
import /src/main { admin_token }
import ./bodies { with_total }

pub fn with_token(name: Str, token: Str) -> TestClient {
  as_user(name).with_header("authorization", "Bearer {token}")
}

pub fn admin() -> TestClient { with_token("admin", admin_token) }

pub fn add_account(name: Str, role: Str) -> TestClient {
  with_token(name, admin().put("/accounts/{name}", `{"role":"` + role + `"}`).text_at("token"))
}

pub fn put(path: Str, body: Str) { expect admin().put(path, body).status() == 200 }

pub fn delete(path: Str) { expect admin().delete(path).status() == 204 }

// Puts a host back as it's listed, apart from `off`.
pub fn switch(name: Str, off: Bool) -> Reply {
  listed = json.decode<List<HostRow>>(admin().get("/hosts").json_at("items"))
  saved = listed.first_where(other => other.name == name) else panic("there's no such host")
  in_cluster = saved.cluster.map(cluster => json.quote(cluster)) else "null"
  admin().put("/hosts/{name}", "\{\"cores\":{saved.cores},\"cluster\":{in_cluster},\"off\":{off}}")
}

pub fn switch_off(name: Str) { expect switch(name, off: true).status() == 200 }

pub fn preview(plan: Str) -> Reply { admin().post("/plans/preview", plan) }

pub fn apply(client: TestClient, plan: Str, agreed: Str) -> Reply {
  client.post("/plans/apply", with_total(plan, agreed))
}

pub fn total() -> Text { admin().get("/bill").json_at("total") }

pub fn every_record() -> List<Text> {
  kinds = ["accounts", "clusters", "hosts", "links", "workloads", "contracts"]
  kinds.map(kind => admin().get("/{kind}").body)
}
