// Why a request wasn't carried out. The client gets `ERR` and the case's name. No case holds
// anything, so none can give away a deal.

pub type Rejection =
  | unknown  // The line isn't a command.
  | syntax  // The command has the wrong arguments.
  | forbidden  // The command is for the other role.
  | exists  // That's on record already.
  | missing  // There's no such call or record in force, or no room or line for this user.
  | no_company  // The company hasn't been added.
  | no_person  // Nobody on the staff has that name, or a lookup finds nobody by it.
  | no_deal  // There's no deal by that name.
  | closed  // The deal has been closed.
  | owned  // The subsidiary has a parent already.
  | cycle  // A company would own itself.
  | limit  // It would go over one of the limits in README.md.
  | offline  // Someone who was called isn't signed in.
  | slow  // Someone is too far behind with what they've been sent.
  | waiting  // The room needs a chaperone, and has none.
  | not_waiting  // The room needs no chaperone, or has one.
  | live  // The call can't be cleared while its room exists.
  | own  // The reviewer said or was sent one of the call's lines, and so can't clear it.
  | too_fast  // The user has made too many calls in the last minute.
  | replaced  // The user has signed in again somewhere else.
  | unavailable  // The disk or the memory couldn't take it, and nothing happened.
  | unconfirmed  // The disk failed, and the change may or may not have been saved.
  | stopped  // It panicked, or was stopped while saving. This ends the connection, with no reply.
