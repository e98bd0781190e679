// For tests that have no connection to sign in on.
pub fn fake_reviewer(name: Person) -> Reviewer { Reviewer { name } }
pub fn fake_user(name: Person, role: Role) -> User { User { name, role } }
