import server/scenarios
import ./campus { appoint, log_in, sign_up, with_server }

with scenarios

test "only the registrar appoints staff" {
  with_server(() => {
    (registrar, ada) = (log_in("registrar"), sign_up("ada"))
    expect ada.put("/people/ada/position", `{"position":"adviser"}`).status() == 403
    expect ada.get("/me").text_at("position") == "member"
    expect registrar.put("/people/nobody/position", `{"position":"adviser"}`).status() == 404
    expect registrar.put("/people/ada/position", `{"position":"adviser"}`).status() == 204
    expect ada.get("/me").text_at("position") == "adviser"
  })
}

test "the registrar gives a student an adviser, who isn't herself" {
  with_server(() => {
    (registrar, maya, ada) = (log_in("registrar"), sign_up("maya"), appoint("ada", "adviser"))
    expect ada.put("/students/maya/adviser", `{"adviser":"ada"}`).status() == 403
    expect registrar.put("/students/ada/adviser", `{"adviser":"ada"}`).status() == 409
    expect registrar.put("/students/ada/adviser", `{"adviser":"maya"}`).status() == 409
    expect registrar.put("/students/maya/adviser", `{"adviser":"nobody"}`).status() == 400
    expect registrar.put("/students/maya/adviser", `{"adviser":"ada"}`).status() == 204
    expect maya.get("/me").text_at("adviser") == "ada"
  })
}
