// Says what staff are told of a decision, for the claims in relay.stet. Nothing here is given the
// books or a judgment's grounds, so none of it can depend on a deal except through the verdict.
// None of this runs.
import ./names { CallId, Person }
import ./sessions { Sessions }
import ./wall { Verdict }

// The sessions once a call has been given this verdict.
pub fn after_call(
  sessions: Sessions,
  call: CallId,
  members: List<Person>,
  verdict: Verdict,
) -> Sessions {
  var after = copy sessions
  match verdict {
    :free => after.tell(members, :room(call, :open, members))
    :chaperone => {
      after.tell(members, :room(call, :waiting, members))
      after.tell_reviewers(:waiting(call, members))
    }
    :refused => after.tell_reviewers(:refused(call, members))
  }

  after
}

// The sessions once an open room has gone from one verdict to another.
pub fn after_judging(
  sessions: Sessions,
  call: CallId,
  members: List<Person>,
  chaperone: Person?,
  was: Verdict,
  verdict: Verdict,
) -> Sessions {
  if verdict is not :refused {
    return if verdict == was or chaperone is not none {
      copy sessions
    } else {
      after_call(sessions, call, members, verdict)
    }
  }

  var after = copy sessions
  after.tell(
    if chaperone is some(reviewer) { members + [reviewer] } else { members },
    :closed(call, :refused),
  )
  after.tell_reviewers(:refused(call, members))
  after
}
