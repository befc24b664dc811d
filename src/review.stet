// The pairs that are waiting for one person's judgment, and those that they've judged.
import fields
import server/backend { User }
import ../share/shades { Shade, hex }
import ./clearing { Standing }
import ./pairs
import ./register { Judgment, Register, Verdict, judgment_key }
import ./state { State }

// This leaves out the colors' names and what others have said, which could sway the reviewer.
// `revision` is for their ballot.
pub data Question {
  key id: Text,
  first: Shade,
  second: Shade,
  is_for_proposal: Bool,
  revision: Int = 0,
}

// Each pair of shades that's in use or proposed, and that they haven't judged.
export query queue(user: User, db: State) -> List<Question> {
  register = db.register_for(user)
  unanswered(register, user.id).sorted_by(question => {
    urgency(clearing.standing(register, question.first, question.second), question.is_for_proposal)
  })
}

export query queue_size(user: User, db: State) -> Int {
  unanswered(db.register_for(user), user.id).size
}

pub data OwnJudgment {
  shades: Text,
  first: Shade,
  second: Shade,
  verdict: Verdict,
  note: Text,
  at: Moment,
}

pub OwnJudgment is fields.Fields

export query my_judgments(user: User, db: State) -> List<OwnJudgment> {
  var own = List<OwnJudgment>()
  for row in db.register_for(user).judgments.all() {
    (first, second, reviewer_id) = row.key()
    if reviewer_id != user.id { continue }
    Judgment { verdict, note, at, .. } = row.value()
    own.push(OwnJudgment {
      shades: "{hex(first)} and {hex(second)}",
      first,
      second,
      verdict,
      note,
      at,
    })
  }

  own
}

// The lowest goes first. A proposal's cleared pair is urgent, since it may soon be adopted.
table urgency(standing: Standing, is_for_proposal: Bool) -> Int {
  :unjudged | true  => 0
  :cleared  | true  => 1
  :unjudged | false => 2
  :cleared  | false => 3
  _         | _     => 4
}

fn unanswered(register: Register, reviewer_id: Str) -> List<Question> {
  var questions = Map<Text, Question>()
  for question in about_proposals(register) + about_charts(register) {
    if question.first == question.second or questions.has(question.id) { continue }
    if register.judgments.has(judgment_key(question.first, question.second, reviewer_id)) {
      continue
    }

    revision = register.revision_of(question.first, question.second, reviewer_id)
    questions[question.id] = Question { ..question, revision }
  }

  questions.values()
}

fn about_proposals(register: Register) -> List<Question> {
  open = register.proposals.all().values().filter(proposal => proposal.is_open())
  open.flat_map(proposal => {
    pairs.at_stake(register, proposal.shades)
      .map(((a, b)) => question_about(a.shade, b.shade, is_for_proposal: true))
  })
}

fn about_charts(register: Register) -> List<Question> {
  pairs.meetings(register)
    .map(it => question_about(it.first.shade, it.second.shade, is_for_proposal: false))
}

fn question_about(a: Shade, b: Shade, is_for_proposal: Bool) -> Question {
  (first, second) = (min(a, b), max(a, b))
  Question { id: "{first} {second}", first, second, is_for_proposal }
}
