// Who may see and do what. Handlers look inside private rows only through these functions, and
// don't test the caller themselves.
import server/private_rows { Reader }
import server/saved_state { Tx }
import ./state { Tour }
import ./terms { Terms }

// Who is asking. The field is private, so that handlers can't read a row themselves.
pub check Viewer { reader: Reader }

// Who a change is for, which a handler can't set.
pub fn writer_for(tx: Tx) -> Viewer {
  claim result.reader.owner == tx.user_id

  Viewer { reader: private_rows.read_as(tx.user_id) }
}

// Returns none for anyone but the performer.
pub fn terms(viewer: Viewer, tour: Tour) -> Terms? {
  claim (result is not none) == (tour.terms.owner == viewer.reader.owner)

  tour.terms.read(viewer.reader)
}
