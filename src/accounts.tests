import json
import tasks
import server/scenarios { Reply, TestClient, anonymous, as_user, power_loss, start }
import ./campus { outcome, sign_up, with_server }

with scenarios

fn change(client: TestClient, old_password: Str, new_password: Str) -> Reply {
  body = json.object().put("old_password", old_password).put("new_password", new_password)
  client.post("/password", body.finish())
}

fn try_login(name: Str, password: Str) -> Reply {
  anonymous().post("/login", json.object().put("name", name).put("password", password).finish())
}

test "a new password shuts out the old one and every earlier token, even after a restart" {
  with_server(() => {
    _ = sign_up("maya")
    name = each("registrar", "maya")
    (first, second) = ("{name} password", "quite another secret")
    login = try_login(name, first)
    (owner, thief) = (as_user(name).with_login(login), campus.log_in(name))

    expect change(anonymous(), first, second).status() == 401
    expect outcome(change(owner, "a wrong guess", second)) == "403 bad_password"
    for refused in ["x", "", "password", "long".repeat(1_025)] {
      joining = json.object().put("name", "ann").put("password", refused).finish()
      expect anonymous().post("/join", joining).status() == 400
      expect change(owner, first, refused).status() == 400
    }

    expect [owner, thief].all(client => client.get("/me").status() == 200)

    changed = change(owner, first, second)
    expect changed.status() == 200
    expect changed.body == login.body.replace(login.text_at("token"), changed.text_at("token"))
    for _ in 0..2 {
      expect as_user(name).with_login(changed).get("/me").text_at("name") == name
      expect [owner, thief].all(client => client.get("/me").status() == 401)
      expect try_login(name, first).status() == 401 and try_login(name, second).status() == 200
      power_loss()
      start([])
    }
  })
}

test "when she and a thief change her password at once, just one has the account afterward" {
  with_server(() => {
    clients = [sign_up("maya"), campus.log_in("maya")]
    wanted = ["her new secret", "his new secret"]
    replies = simulate(
      only: [],
      () => tasks.map_index(2, i => change(clients[i], "maya password", wanted[i])),
    )
    expect replies.count(reply => reply.status() == 200) == 1
    for i, reply in replies {
      expect try_login("maya", wanted[i]).status() == if reply.status() == 200 { 200 } else { 401 }
      expect clients[i].get("/me").status() == 401
    }
  })
}
