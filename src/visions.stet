// What each person says about their own color vision. It never changes what a judgment counts for.
import calls { Edit }
import server/backend { Tx, User }
import ../share/vision { Vision }
import ./state { State, VisionProfile }

pub data VisionChoice { kind: Vision? = none, is_shared: Bool }

export query mine(user: User, db: State) -> VisionChoice {
  profile = db.vision_of(user.id, seen_by: user)
  VisionChoice { kind: profile?.kind, is_shared: profile?.is_shared else false }
}

export mutation choose(
  user: User,
  edit db: State,
  edit tx: Tx,
  change: Edit<VisionChoice>,
) -> VisionChoice {
  choice = change.over(mine(user, db))
  db.set_own_vision(tx, choice.kind.map(kind => VisionProfile {
    kind,
    is_shared: choice.is_shared,
  }))

  mine(user, db)
}
