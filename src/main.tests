import server/scenarios { anonymous, kill, start }
import ./campus { log_in, sign_up, with_server }

with scenarios

test "an account survives a crash, and a session ends at logout" {
  with_server(() => {
    ann = sign_up("ann")
    kill()
    start([])
    expect ann.get("/me").text_at("name") == "ann"
    expect ann.post("/logout", "").status() == 204
    expect ann.get("/me").status() == 401
    expect anonymous().get("/me").status() == 401
    expect log_in("ann").get("/me").text_at("name") == "ann"
  })
}
