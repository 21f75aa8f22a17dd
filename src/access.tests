import ./state { sample }

test "an adviser who set her exam before that was refused can't read her reasons" {
  instructor = each("ada", "ivan")
  var state = sample()
  state.exams.put("exam", Exam { ..state.exam("exam"), instructor })
  state.set_reasons("maya", Reasons { text: "Blind." })
  ada = Viewer { id: "ada", is_registrar: false }
  if instructor == "ada" {
    expect reasons_for(state, ada, "maya") fails error.Error { status: 404, .. }
  } else {
    expect reasons_for(state, ada, "maya").text == "Blind."
  }
}

test "an adviser who set her exam before that was refused can't read her memo" {
  instructor = each("ada", "ivan")
  var state = sample()
  state.exams.put("exam", Exam { ..state.exam("exam"), instructor })
  state.set_memo(("exam", "maya"), "Dialysis.")
  memo = memo_for(state, Viewer { id: "ada", is_registrar: false }, ("exam", "maya"))
  if instructor == "ada" { expect memo is none } else { expect memo == "Dialysis." }
}
