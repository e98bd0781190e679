// Who may sign in, and whether as staff or as a reviewer. The operator lists them in a file.
import io
import net
import server/auth_throttle
import server/config
import ./names { Name, Person }
import ./rejection { Rejection }

pub type Role = staff | reviewer

// Someone who has shown their token.
pub type User { pub readonly name: Person, pub readonly role: Role }

// Whatever enters or shows a record asks for one of these.
pub check Reviewer { pub name: Person }

pub fn User.as_reviewer(self) -> Reviewer {
  claim succeeds == (@role is :reviewer)

  if @role is not :reviewer { fail Rejection.forbidden }
  Reviewer { name: @name }
}

pub type Directory { tokens: config.Tokens, roles: Map<Person, Role> }

pub fn load(file: Path) -> Directory {
  tokens = config.tokens_from_file(file)
  if io.stat(file)?.kind is not some(:file) {
    fail config.exit_error(2, "the list of people has to be an ordinary file, and not a pipe")
  }

  var roles = Map<Person, Role>()
  for (number, role) in [(0, Role.staff), (1, Role.reviewer)] {
    for text in tokens.names_with(number) {
      name = parse_person(text)
      if roles.get(name) is some(other) and other != role {
        fail config.exit_error(2, "{text} can't be both staff and a reviewer")
      }

      roles[name] = role
    }
  }

  if tokens.names().size != roles.size or lists_other_role(file) {
    fail config.exit_error(2, "a role has to be 0 or 1")
  }

  Directory { tokens, roles }
}

// Reads a name that the operator has given.
pub fn parse_person(text: Str) -> Person {
  Person(Name.of(text) else fail config.exit_error(2, "{text} isn't a valid name"))
}

// `config.Tokens` hides an unknown role if its name has another token, so this reads the lines
// again. That's why the list can't come through a pipe.
fn lists_other_role(file: Path) -> Bool {
  io.read_text(file).trim_prefix("\u{feff}").lines().any(line => {
    not line.trim().starts_with("#") and line.words().get(1)?.to_int() is some(role) and role > 1
  })
}

pub fn Directory.authenticate(self, socket: net.Conn, token: Str) -> auth_throttle.Outcome<User> {
  match auth_throttle.verify_token_text(socket, token, @tokens) {
    :valid(text) => {
      name = Person(Name.of(text) else panic("`load` has checked every name"))
      :valid(User { name, role: @roles.get(name) else panic("`load` gave every name a role") })
    }
    :invalid => :invalid
    :try_later => :try_later
  }
}

pub fn Directory.role_of(self, person: Person) -> Role? { @roles.get(person) }

pub fn Directory.check_is_staff(self, person: Person) {
  if @roles.get(person) is not some(:staff) { fail Rejection.no_person }
}
