// What the server saves, and the rules that it follows. Rows are held in memory, and each change is
// synced to a log on disk before the reply is sent.
part access
part privacy

import calls
import server/backend { User }
import server/members
import server/private_rows { Private }
import server/saved_state { Tx }
import server/store
import ../share/vision { Vision }
import ./register { Proposal, Register }
import ./roles { Role }
import ./rules

// A form shows the message that follows each `where`.
pub type UserName = Text
  where not it.is_blank() and it.char_count() <= 100, "Enter a name of up to 100 characters."

pub type Names = store.Table<Text, UserName>

// `revision` counts their choices, including those that changed nothing.
pub data VisionProfile { kind: Vision?, is_shared: Bool, revision: Int = 0 }

pub type State {
  // By user id. Show these to others, and not email addresses.
  pub names: Names = store.Table(),
  visions: store.Table<Text, Private<VisionProfile>> = store.Table(),  // by user id

  // The ids of the accounts that are disabled, since a query can't see the accounts themselves.
  disabled: store.Table<Text, ()> = store.Table(),
  register: Register = Register {},
}

pub State is store.Tables

pub const database = saved_state.Database<State>.new()

// Users sign in with an email address that they've shown is theirs. Their session is in a cookie.
pub const store_options: saved_state.Options = saved_state.Options {
  members: members.Options {
    token_transport: :cookie,
    names: :confirmed_emails,
    // So that an admin who leaves can be removed by another. Any admin can then demote or disable
    // the rest.
    top_role: Role.admin.rank(),
  },
}

pub State is saved_state.Stored {
  keeps_members = true
  keeps_jobs = true
  staff_role = Role.keeper.rank()  // The lowest rank for an export that takes `Staff`.

  // This runs after every change, whichever mutation, job or sign-up made it. If a rule is broken,
  // nothing is saved. Those that say `keeps_rule` are also proved, for every mutation.
  fn rules(before: State, after: State, edit tx: Tx) {
    State { names, visions, register, disabled: _ } = after

    // A keeper names someone as they invite them, and removes that name with the invitation.
    only_own_name = names.all_changes(before.names, (id, _, name) => {
      is_invitation = if name is none {
        tx.members.get(id) is none
      } else {
        tx.members.get(id)?.invited == true
      }

      id == tx.user_id or (is_invitation and tx.role >= Role.keeper.rank())
    })

    tx.guard_rule("only you can set your name, once you've joined", only_own_name)

    only_own_vision = visions.all_changes(before.visions, (id, _, _) => id == tx.user_id)
    kept_visions = tx.keeps_rule("nobody sets or shares another's color vision", only_own_vision)
    proved require kept_visions

    kept_judgments = tx.keeps_rule(
      "only a teammate judges, and only in their own name",
      rules.judges_as_self(before.register, register, tx.user_id, tx.role),
    )
    proved require kept_judgments

    kept_design = tx.keeps_rule(
      "only a designer changes colors and charts",
      rules.designs_as_designer(before.register, register, tx.role),
    )
    proved require kept_design

    kept_names = tx.keeps_rule(
      "only a keeper gives a color a name that another in the palette has had",
      rules.only_keepers_pass_names(before.register, register, tx.role),
    )
    proved require kept_names

    kept_former_names = tx.keeps_rule(
      "a color's former names are kept while it's in the palette",
      rules.remembers_names(before.register, register),
    )
    proved require kept_former_names

    kept_proposals = tx.keeps_rule(
      "a proposal is closed once, by a keeper or its author, and is never edited",
      rules.closes_proposals_once(before.register, register, tx.user_id, tx.role),
    )
    proved require kept_proposals

    kept_adoption = tx.keeps_rule(
      "a shade changes only by adopting an open proposal for it",
      rules.new_shades_are_adopted(before.register, register),
    )
    proved require kept_adoption

    kept_fit = tx.keeps_rule(
      "a new shade is cleared against every neighbor",
      rules.new_shades_fit(before.register, register),
    )
    proved require kept_fit

    kept_effect = tx.keeps_rule(
      "an adopted proposal is cleared, and its colors take its shades",
      rules.adoptions_take_effect(before.register, register),
    )
    proved require kept_effect

    kept_seconding = tx.keeps_rule(
      "someone other than its proposer can tell an adopted shade from each neighbor",
      rules.adoptions_are_seconded(before.register, register),
    )
    proved require kept_seconding

    kept_purpose = tx.keeps_rule(
      "a proposal with nothing left to change isn't adopted",
      rules.adoptions_change_something(before.register, register),
    )
    proved require kept_purpose

    kept_closings = tx.keeps_rule(
      "a closed proposal records its colors, its pairs and who cleared them as they stood",
      rules.closings_are_true(before.register, register, tx.now),
    )
    proved require kept_closings

    kept_history = tx.keeps_rule(
      "the history is never rewritten",
      rules.keeps_history(before.register, register),
    )
    proved require kept_history

    kept_signatures = tx.keeps_rule(
      "an entry in the history has its own author and time",
      rules.signs_history(before.register, register, tx.user_id, tx.role, tx.now),
    )
    proved require kept_signatures

    kept_record = tx.keeps_rule(
      "each change to the register has an entry in the history",
      rules.records_changes(before.register, register),
    )
    proved require kept_record
  }

  fn invariants(before: State, after: State, edit checks: saved_state.Checks) {
    kept_references = checks.keeps_rule(
      "charts and open proposals name colors that are in the palette",
      rules.names_real_colors(before.register, after.register),
    )
    proved require kept_references

    kept_colors = checks.keeps_rule(
      "a color that's in use isn't removed",
      rules.keeps_used_colors(before.register, after.register),
    )
    proved require kept_colors

    kept_order = checks.keeps_rule(
      "a judgment is filed under its lower shade, its higher one and its reviewer",
      rules.files_judgments_in_order(before.register, after.register),
    )
    proved require kept_order
    proved require if before.register.is_filed_in_order() and checks.have_passed() {
      after.register.is_filed_in_order()
    }
  }
}

pub proof fn new_register_is_filed_in_order() { claim State {}.register.is_filed_in_order() }
