// Where someone judges the pairs that are waiting for them, one at a time.
import calls { Seen }
import widgets/shortcuts { Command }
import ../../src/judging { Ballot }
import ../../src/register { Verdict }
import ../../src/review { Question }
import ./drawings { PairDrawing }
import ./layout { Empty, Shell }
import ./pair_list { pair_address }
import ./standings { VerdictIcon, verdict_words }
import ./swatches { PairPatch }

type Press = judge(Verdict) | skip | undo

fn Press.label(self) -> Text {
  match self {
    :judge(verdict) => "I {verdict_words(verdict)}"
    :skip => "Skip"
    :undo => "Undo"
  }
}

fn on_key(id: Press, keys: Str) -> Command<Press> { Command { id, label: id.label(), keys } }

const commands: List<Command<Press>> = [
  on_key(:judge(:distinct), "y"), on_key(:judge(:alike), "n"), on_key(:skip, "s"),
]

view ReviewScreen() at "/review" in Shell {
  live queue = await Server.review.queue()
  var skipped: List<Text> = []
  var listener = shortcuts.Listener()
  var last_answer: (Question, Ballot)? = none

  // The pair that they're looking at keeps its place, however others' work reorders the queue.
  var looking_at = ""
  live waiting = @queue.filter(question => not @skipped.has(question.id))
  live current = @waiting.first_where(question => question.id == @looking_at) else @waiting.first()

  // A pair takes no answer at first, so that a double click can't judge one that they haven't seen.
  var settled_on = ""

  task settle {
    restart on @current?.id

    @settled_on = ""
    await sleep(400ms)
    @looking_at = @current?.id else ""
    @settled_on = @looking_at
  }

  // `sent` is the last answer that was sent, with its pair's id. `missed` is a press that came
  // while one was being saved, which they're told of until they next save something.
  var sent: (Text?, Press)? = none
  var missed: Press? = none

  fn handle(press: Press) {
    if save.running {
      if @sent != (@current?.id, press) { @missed = press }
      return
    }

    if press is :undo { return undo() }
    question = copy (@current else return)
    if question.id != @settled_on { return }
    if press is :judge(verdict) { save(question, verdict) } else { @skipped.push(question.id) }
  }

  action save(question: Question, verdict: Verdict) {
    skip if running

    @sent = (question.id, :judge(verdict))
    @missed = none
    blank = Ballot { first: question.first, second: question.second, revision: question.revision }

    // allow(unchecked-edit): A queued pair has no answer yet, and it has been there to see.
    ballot = await Server.judging.judge(Seen.of(blank), verdict, "") catch failure {
      // Saved or not, this was their latest, so Undo mustn't take back the one before.
      @last_answer = none
      fail failure
    }

    @last_answer = (question, ballot)
  }

  action undo() {
    skip if running

    (question, ballot) = copy (@last_answer else return)
    @missed = none

    // allow(unchecked-edit): This is the answer that they gave, which no refresh changes.
    await Server.judging.undo(Seen.of(ballot))
    if @queue.any(it => it.id == question.id) { @looking_at = question.id }
    @last_answer = none
  }

  <title>"Review · Distinct"</title>
  <div
    class="review stack"
    on.keydown={
      if @listener.press(event, commands) is some(press) and not event.repeat { handle(press) }
    }
  >
    <div class="missed">
      if @missed is some(press) {
        <p class="alert warning" role="alert">
          "Your press of “{press.label()}” didn't count, because an answer was still being saved."
        </p>
      }
    </div>
    <hgroup>
      <h1>"Can you tell these apart?"</h1>
      <p>"Answer for your own eyes, as you'd read a chart. Nobody can overrule you."</p>
    </hgroup>
    if @current is some(question) {
      <QuestionCard
        question={question}
        left={@waiting.size}
        is_saving={save.running}
        on.press={handle(value)}
      />
    } else if @queue.is_empty() {
      <Empty title="You're all caught up">
        "New pairs appear here when a shade is proposed or a chart changes."
      </Empty>
    } else {
      <Empty title="Only skipped pairs are left">
        <button on.click={@skipped = []}>"Look at them again"</button>
      </Empty>
    }
    if @last_answer is some((_, ballot)) { <LastAnswer ballot={ballot} on.undo={handle(:undo)}/> }
    <a href="/review/mine">"Your judgments so far"</a>
  </div>
}

view QuestionCard(question: Question, left: Int, is_saving: Bool, on.press: Press) {
  <div class="row">
    <span class="badge">
      if question.is_for_proposal { "Part of a proposal" } else { "In use today" }
    </span>
    <span class="end" class.muted={not is_saving} role="status">
      if is_saving { "Saving your answer…" } else { "{left.with_noun("pair", "pairs")} left" }
    </span>
  </div>
  <PairDrawing first={question.first} second={question.second}/>
  <div class="verdicts" class.saving={is_saving}>
    for command in commands key command.keys {
      <button
        aria-label={command.label}
        class.ghost={command.id is :skip}
        on.click={on.press(command.id)}
      >
        if command.id is :judge(verdict) { <VerdictIcon verdict={verdict}/> }
        {command.label}
        <span class="wide-only"><shortcuts.KeyCaps keys={command.keys}/></span>
      </button>
    }
  </div>
}

view LastAnswer(ballot: Ballot, on.undo) {
  verdict = ballot.verdict else panic("a ballot that was just saved has a verdict")

  <div class="row last-answer">
    <PairPatch first={ballot.first} second={ballot.second}/>
    <span>"You {verdict_words(verdict)}."</span>
    <a class="button ghost small end" href={pair_address(ballot.first, ballot.second)}>
      "Add a note"
    </a>
    <button class="ghost small" on.click={on.undo()}>"Undo"</button>
  </div>
}
