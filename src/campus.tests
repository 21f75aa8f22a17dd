// Helpers for the scenes, which run the real server on a simulated network, disk and clock.
import server/scenarios { TestClient, anonymous, as_user }
import ./main as program

pub fn with_server(scene: fn()) {
  settings = ["REGISTRAR_NAME=registrar", "REGISTRAR_PASSWORD=registrar password"]
  scenarios.run(program.main, settings: settings, scene)
}

pub fn sign_up(name: Str) -> TestClient { enter("/join", name) }

pub fn log_in(name: Str) -> TestClient { enter("/login", name) }

fn enter(path: Str, name: Str) -> TestClient {
  as_user(name).with_login(anonymous().post(path, "name={name}&password={name}+password", :form))
}

pub fn appoint(name: Str, position: Str) -> TestClient {
  client = sign_up(name)
  reply = log_in("registrar").put("/people/{name}/position", "\{\"position\":\"{position}\"}")
  expect reply.status() == 204
  client
}
