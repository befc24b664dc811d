// Who may see and do what. The register is private to State, so queries and mutations can only get
// it from these functions.
part of state

pub table Work | least_role: Role | refusal: Str {
  review       | :reviewer        | "A palette keeper has to let you in first."
  design       | :designer        | "Only a designer can do that."
  keep         | :keeper          | "Only a palette keeper can do that."
}

pub fn may(rank: Int, work: Work) -> Bool { rank >= work.least_role.rank() }

fn permit(rank: Int, work: Work) {
  if not may(rank, work) { fail calls.forbidden(work.refusal) }
}

// Everyone who has been let in may read all of it.
pub fn State.register_for(self, user: User) -> read Register {
  claim succeeds == (user.role >= Role.reviewer.rank())

  permit(user.role, :review)
  @register
}

// This takes the Tx and not a rank, which a mutation could make up.
pub fn State.register_to(edit self, work: Work, tx: Tx) -> edit Register fails calls.CallError {
  permit(tx.role, work)
  @register
}

// For claims only. It's never built, so nothing can show what it returns.
pub spec fn State.saved(self) -> Register { @register }

// This is about someone's health, so no role can see it unless they share it. Someone who's
// disabled couldn't stop sharing it, so theirs isn't shared meanwhile.
pub fn State.vision_of(self, person_id: Str, seen_by: User?) -> VisionProfile? {
  claim if result is some(shown) {
    (shown.is_shared and @disabled.row(person_id) is none) or seen_by?.id == person_id
  }

  stored = try @visions.get(person_id)
  profile = try stored.read(private_rows.read_as(person_id))
  is_shared = profile.is_shared and not @disabled.has(person_id)
  if is_shared or seen_by?.id == person_id { profile } else { none }
}

pub spec fn State.choices_made_by(self, person_id: Str) -> Int {
  stored = @visions.row(person_id) else return 0
  stored.read(private_rows.read_as(person_id))?.revision else 0
}

pub fn State.set_own_vision(edit self, tx: Tx, profile: VisionProfile) {
  @visions.put(tx.user_id, Private(tx.user_id, profile))
}

pub fn State.copy_who_is_disabled(edit self, everyone: members.Members) {
  ids = Set.of(everyone.list().items.filter(member => member.disabled).map(member => member.id))
  for id in @disabled.all().keys() {
    if not ids.has(id) { @disabled.remove(id) }
  }

  for id in ids {
    if not @disabled.has(id) { @disabled.insert(id, ()) }
  }
}

pub fn may_withdraw(user_id: Str, proposal: Proposal) -> Bool { proposal.author_id == user_id }

// Keepers let in reviewers and designers, and only an admin can give a higher role.
pub fn roles_given_by(rank: Int) -> List<Role> {
  Role.all.filter(role => role != :waiting and (role.rank() < rank or rank >= Role.admin.rank()))
}

pub fn permit_giving(rank: Int, role: Role) {
  if not roles_given_by(rank).has(role) { fail calls.forbidden("You can't give that role.") }
}
