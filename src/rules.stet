// What each rule in `State.rules` means. These compare the register before a change and after it.
import ./register { Register }
import ./roles { Role }

pub fn judges_as_self(before: Register, after: Register, user_id: Str, rank: Int) -> Bool {
  after.judgments.all_changes(before.judgments, (key, _, judgment) => {
    key.2 == user_id
      and (judgment is none or judgment?.reviewer_id == user_id)
      and rank >= Role.reviewer.rank()
  })
}

pub fn designs_as_designer(before: Register, after: Register, rank: Int) -> Bool {
  is_designer = rank >= Role.designer.rank()
  after.colors.all_changes(before.colors, (_, _, _) => is_designer)
}
