// The rules that every change to the register has to follow. Each is checked as a change is saved,
// and is also proved for every mutation, including any that's added later.
import server/saved_state { Tx }
import ./register { Register }
import ./roles { Role }

pub fn check_change(before: Register, after: Register, edit tx: Tx) {
  check_judgments(before, after, edit tx)
  check_design(before, after, edit tx)
}

fn check_judgments(before: Register, after: Register, edit tx: Tx) {
  are_own = after.judgments.all_changes(before.judgments, (key, _, judgment) => {
    key.2 == tx.user_id
      and (judgment is none or judgment?.reviewer_id == tx.user_id)
      and tx.role >= Role.reviewer.rank()
  })

  kept_own = tx.keeps_rule("only a teammate judges, and only in their own name", are_own)
  proved require kept_own
}

fn check_design(before: Register, after: Register, edit tx: Tx) {
  is_designer = tx.role >= Role.designer.rank()
  by_designer = after.colors.all_changes(before.colors, (_, _, _) => is_designer)
  kept_by_designer = tx.keeps_rule("only a designer changes colors and charts", by_designer)
  proved require kept_by_designer
}
