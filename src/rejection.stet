// Why a request wasn't carried out. The client gets `ERR` and the case's name. No case holds
// anything, so none can give away a deal.

pub type Rejection =
  | unknown      // The line isn't a command.
  | syntax       // The command has the wrong arguments.
  | forbidden    // The command is for the other role.
  | exists       // That's on record already.
  | unavailable  // The store couldn't make the change, and nothing happened.
  | unconfirmed  // The disk failed, and the change may or may not have been saved.
