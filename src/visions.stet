// What each person says about their own color vision. It never changes what a judgment counts for.
import calls
import server/backend { Tx, User }
import ../share/vision { Vision }
import ./state { State, VisionProfile }

pub data VisionChoice { kind: Vision? = none, is_shared: Bool }

fn VisionChoice.shows(self) -> Bool { @is_shared and @kind is not none }

// The page passes `revision` back, which reveals a choice that has changed and changed back.
pub data OwnVision { choice: VisionChoice, revision: Int }

export query mine(user: User, db: State) -> OwnVision {
  profile = db.vision_of(user.id, seen_by: user)
  choice = VisionChoice { kind: profile?.kind, is_shared: profile?.is_shared else false }
  OwnVision { choice, revision: profile?.revision else 0 }
}

export mutation choose(
  user: User,
  edit db: State,
  edit tx: Tx,
  revision: Int,
  choice: VisionChoice,
) {
  spec was = (old db).choices_made_by(user.id)

  // It's shared only from a screen that's up to date, but can be hidden from any.
  claim succeeds == (not choice.shows() or revision == was)

  // Once it's hidden nobody else can see it, and every earlier screen is out of date.
  claim if not choice.shows() { db.vision_of((old tx).user_id, seen_by: none) is none }
  claim if succeeds { db.choices_made_by((old tx).user_id) == was + 1 }

  latest = mine(user, db).revision
  if choice.shows() and revision != latest {
    fail calls.invalid("You've made another choice since, in another window. Look again.")
  }

  db.set_own_vision(tx, VisionProfile {
    kind: choice.kind,
    is_shared: choice.shows(),
    revision: latest + 1,
  })
}
