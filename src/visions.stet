// What each person says about their own color vision. It never changes what a judgment counts for.
import calls { Edit }
import server/backend { Tx, User }
import ../share/vision { Vision }
import ./state { State, VisionProfile }

pub data VisionChoice { kind: Vision? = none, is_shared: Bool }

fn VisionChoice.shows(self) -> Bool { @is_shared and @kind is not none }

// The page passes `revision` back, which reveals a choice that has changed and changed back.
pub data OwnVision { choice: VisionChoice, revision: Int }

export query mine(user: User, db: State) -> OwnVision {
  profile = db.vision_of(user.id, seen_by: user)
  choice = VisionChoice { kind: profile?.kind, is_shared: profile?.is_shared else false }
  OwnVision { choice, revision: profile?.revision else 0 }
}

export mutation choose(
  user: User,
  edit db: State,
  edit tx: Tx,
  revision: Int,
  change: Edit<VisionChoice>,
) -> VisionChoice {
  spec asked = change.stand_in().now
  spec was = (old db).choices_made_by(user.id)

  // A choice that doesn't show it is never refused, and then nobody else can see it.
  claim if not asked.shows() {
    succeeds and db.vision_of((old tx).user_id, seen_by: none) is none
  }

  // Only a screen that's up to date can share it, and every choice puts the others out of date.
  claim if succeeds and asked.shows() { revision == was }
  claim if succeeds { db.choices_made_by((old tx).user_id) == was + 1 }

  saved = mine(user, db)
  wanted = change.stand_in().now

  // They can stop showing it from any screen, but can show it only from one that's up to date.
  choice = if saved.choice.shows() and not wanted.shows() {
    wanted
  } else {
    change.over(saved.choice)
  }

  if choice.shows() and revision != saved.revision {
    fail calls.invalid("You've made another choice since, in another window. Look again.")
  }

  db.set_own_vision(tx, VisionProfile {
    kind: choice.kind,
    is_shared: choice.shows(),
    revision: saved.revision + 1,
  })

  mine(user, db).choice
}
