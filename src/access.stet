// Who may do what. Handlers don't test the caller themselves.
import error
import server/http
import server/saved_state { Tx }
import ./state { registrar_role }

// Who is asking.
pub check Viewer { pub readonly id: Text, is_registrar: Bool }

pub fn viewer_for(caller: http.SignedIn<Text>) -> Viewer {
  Viewer { id: caller.id, is_registrar: caller.role >= registrar_role }
}

// Who a change is for. Use this inside a change, so that a proof of the rules knows it too.
pub fn writer_for(tx: Tx) -> Viewer {
  Viewer { id: tx.user_id, is_registrar: tx.role >= registrar_role }
}

pub fn Viewer.require_registrar(self) {
  if not @is_registrar { fail error.forbidden("Only the registrar may do that.") }
}
