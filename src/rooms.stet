// One open room. Other modules can't write its fields.
import ./books { Judgment }
import ./names { CallId, Person }
import ./notices { Notice, Status }

pub type Room {
  pub readonly caller: Person,
  pub readonly members: List<Person>,
  pub readonly judgment: Judgment,
}
  // **Refusals.** People who are refused never have a room.
  claim @judgment.verdict is not :refused

pub fn open(caller: Person, take members: List<Person>, take judgment: Judgment) -> Room? {
  claim (result is none) == (judgment.verdict is :refused)

  if judgment.verdict is :refused { return none }
  Room { caller, members, judgment }
}

pub fn Room.status(self) -> Status {
  if @judgment.verdict is :free { :open } else { :waiting }
}

pub fn Room.notice(self, call: CallId) -> Notice { :room(call, @status(), @members) }

pub fn Room.remove(edit self, person: Person) { @members.retain(member => member != person) }
