// Who may do what. A member is a player, unless they have a designer's role. A tour is private to
// its player, even from designers, and handlers look inside one only through these functions.
import error
import server/http
import server/members
import server/private_rows { Private, Reader }
import server/saved_state { Tx }
import ./state { State }
import ./tours { Tour }

pub const player_role = 0
pub const designer_role = 1
pub const admin_role = 2

// Only an admin appoints and dismisses designers. The permission doesn't cover other admins.
pub fn permit_staffing(caller: http.Staff<Text>) -> members.Permission {
  claim succeeds == (caller.role >= admin_role)

  if caller.role < admin_role { fail error.forbidden(code: "admins_only") }
  members.as_staff(caller)
}

// A staff route has already tested the caller's role. This tests the one that the change is made
// with, which is what `State.rules` goes by.
pub fn permit_designing(tx: Tx) {
  claim succeeds == (tx.role >= designer_role)

  if tx.role < designer_role { fail error.forbidden() }
}

// Who is asking. The field is private, so that handlers can't read a row themselves.
pub check Viewer { reader: Reader }

pub fn viewer_for(caller: http.SignedIn<Text>) -> Viewer {
  claim result.reader.owner == caller.id

  Viewer { reader: private_rows.read_as(caller.id) }
}

// Who a change is for, which a handler can't set.
pub fn writer_for(tx: Tx) -> Viewer {
  claim result.reader.owner == tx.user_id

  Viewer { reader: private_rows.read_as(tx.user_id) }
}

pub fn Viewer.id(self) -> Str { @reader.owner }

// Returns none if the row is someone else's.
pub fn Viewer.read<T: Copy + Owned>(self, stored: Private<T>) -> T? {
  claim (result is not none) == (stored.owner == @reader.owner)

  stored.read(@reader)
}

// Someone else's tour gets 404, as if it didn't exist.
pub fn tour(state: State, viewer: Viewer, id: Str) -> Tour {
  stored = error.found(state.tours.get((viewer.id(), id)))
  error.found(viewer.read(stored))
}
