// Who may see and do what. The register is private to State, so queries and mutations can only get
// it from these functions.
part of state

pub fn State.register_for(self, _user: User) -> read Register { @register }
pub fn State.register_to_change(edit self) -> edit Register { @register }
