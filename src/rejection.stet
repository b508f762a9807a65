// Why a request was refused. The client gets "ERR", the reason's name and the message.

pub type Reason =
  | unknown  // There's no such command.
  | bad      // An argument is missing, malformed or out of range.
  | denied   // The token is wrong, or this member may not do that.
  | missing  // Nothing has that name or number.
  | exists   // The name is taken, or the stroke is there already.
  | used     // It can't be removed, since something needs it, or another ground is in the way.
  | sewn     // It would disturb something that's sewn.
  | stale    // The quilt has changed since the revision that the command was meant for.
  | cramped  // The cloth is too small for a placement.
  | full     // The quilt would go over one of its limits.

pub data Rejection { reason: Reason, message: Text }

pub fn Rejection.new(reason: Reason, message: Str) -> Rejection { Rejection { reason, message } }
