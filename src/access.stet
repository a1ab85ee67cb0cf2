// Who may see what. Handlers look inside rows only through a Viewer, which opens one owner's fleet.
import server/http
import server/private_rows { Private, Reader }
import server/saved_state { Tx }

pub check Viewer { reader: Reader }

pub fn viewer_for(caller: http.SignedIn<Text>) -> Viewer {
  claim result.reader.owner == caller.id

  Viewer { reader: private_rows.read_as(caller.id) }
}

// Who a change is for, which a handler can't set. Use this inside a change, so that a proof of the
// rules knows it too.
pub fn writer_for(tx: Tx) -> Viewer {
  claim result.reader.owner == tx.user_id

  Viewer { reader: private_rows.read_as(tx.user_id) }
}

pub fn Viewer.owner(self) -> Str { @reader.owner }

// Looks inside a row that was found under the viewer's owner.
pub fn Viewer.open<T>(self, stored: Private<T>) -> read T {
  from stored
  claim stored.owner == @reader.owner

  stored.read(@reader) else panic("the row is in another owner's fleet")
}
