// Where someone judges the pairs that are waiting for them, one at a time.
import calls { Seen }
import widgets/shortcuts { Command }
import ../../src/judging { Ballot }
import ../../src/register { Verdict }
import ../../src/review { Question }
import ./drawings { PairDrawing }
import ./layout { Empty, Shell }
import ./pair_list { pair_address }
import ./standings { VerdictIcon, verdict_words }
import ./swatches { PairPatch }

type Press = judge(Verdict) | skip | undo

fn Press.label(self) -> Text {
  match self {
    :judge(verdict) => "I {verdict_words(verdict)}"
    :skip => "Skip"
    :undo => "Undo"
  }
}

fn on_key(id: Press, keys: Str) -> Command<Press> { Command { id, label: id.label(), keys } }

const commands: List<Command<Press>> = [
  on_key(:judge(:distinct), "y"), on_key(:judge(:alike), "n"), on_key(:skip, "s"),
]

// An answer as it's sent, and as the server returns it.
data Answer { question_id: Text, verdict: Verdict }
data SavedAnswer { question_id: Text, ballot: Ballot }

view ReviewScreen() at "/review" in Shell {
  live queue = await Server.review.queue()
  live place = place_in(@queue)
  var listener = shortcuts.Listener()

  // The answer that's on its way while `save` is running, and the one that Undo would take back.
  var sent: Answer? = none
  var undoable: SavedAnswer? = none

  // A press that didn't count, which they're told of until they next answer or undo.
  var missed: Press? = none

  // This alone decides whether a press counts. None does while an answer is being saved. Otherwise
  // Undo always does, and the others do once the pair has been there to see.
  fn handle(press: Press) {
    if save.running {
      if not repeats_the_answer(press) { @missed = press }
      return
    }

    match (press, copy @place.answerable) {
      (:undo, _) => undo()
      (:judge(verdict), some(question)) => save(question, verdict)
      (:skip, some(question)) => @place.skip(question.id)
      (_, none) => {}
    }
  }

  fn repeats_the_answer(press: Press) -> Bool {
    @sent is some(sent) and press == :judge(sent.verdict) and @place.current?.id == sent.question_id
  }

  action save(question: Question, verdict: Verdict) {
    skip if running

    @sent = Answer { question_id: question.id, verdict }
    @missed = none
    blank = Ballot { first: question.first, second: question.second, revision: question.revision }

    // allow(unchecked-edit): A queued pair has no answer yet, and it has been there to see.
    ballot = await Server.judging.judge(Seen.of(blank), verdict, "") catch failure {
      // Saved or not, this was their latest, so Undo mustn't take back the one before.
      @undoable = none
      fail failure
    }

    @undoable = SavedAnswer { question_id: question.id, ballot }
  }

  action undo() {
    skip if running

    SavedAnswer { question_id, ballot } = copy (@undoable else return)
    @missed = none

    // allow(unchecked-edit): This is the answer that they gave, which no refresh changes.
    await Server.judging.undo(Seen.of(ballot))
    if @queue.any(it => it.id == question_id) { @place.go_back_to(question_id) }
    @undoable = none
  }

  <title>"Review · Distinct"</title>
  <div
    class="review stack"
    on.keydown={
      if @listener.press(event, commands) is some(press) and not event.repeat { handle(press) }
    }
  >
    <div class="missed">
      if @missed is some(press) {
        <p class="alert warning" role="alert">
          "Your press of “{press.label()}” didn't count, because an answer was still being saved."
        </p>
      }
    </div>
    <hgroup>
      <h1>"Can you tell these apart?"</h1>
      <p>"Answer for your own eyes, as you'd read a chart. Nobody can overrule you."</p>
    </hgroup>
    if @place.current is some(question) {
      <QuestionCard
        question={question}
        left={@place.waiting.size}
        is_saving={save.running}
        on.press={handle(value)}
      />
    } else if @queue.is_empty() {
      <Empty title="You're all caught up">
        "New pairs appear here when a shade is proposed or a chart changes."
      </Empty>
    } else {
      <Empty title="Only skipped pairs are left">
        <button on.click={@place.bring_back_skipped()}>"Look at them again"</button>
      </Empty>
    }
    if @undoable is some(answer) {
      <LastAnswer ballot={answer.ballot} on.undo={handle(:undo)}/>
    }
    <a href="/review/mine">"Your judgments so far"</a>
  </div>
}

// Where they are in their queue.
helper place_in(queue: [Question]) {
  var skipped_ids: List<Text> = []
  pub live waiting = queue.filter(question => not @skipped_ids.has(question.id))

  // The pair that they're looking at keeps its place, however others' work reorders the queue.
  var kept_id: Text? = none
  pub live current = @waiting.first_where(it => it.id == @kept_id) else @waiting.first()

  // A pair takes no answer at first, so that a double click can't judge one that they haven't seen.
  var seen_id: Text? = none
  pub live answerable = if @current?.id == @seen_id { @current } else { none }

  task settle {
    restart on @current?.id

    @seen_id = none
    await sleep(400ms)
    @kept_id = @current?.id
    @seen_id = @kept_id
  }

  pub fn skip(id: Text) { @skipped_ids.push(id) }
  pub fn bring_back_skipped() { @skipped_ids = [] }
  pub fn go_back_to(id: Text) { @kept_id = id }
}

view QuestionCard(question: Question, left: Int, is_saving: Bool, on.press: Press) {
  <div class="row">
    <span class="badge">
      if question.is_for_proposal { "Part of a proposal" } else { "In use today" }
    </span>
    <span class="end" class.muted={not is_saving} role="status">
      if is_saving { "Saving your answer…" } else { "{left.with_noun("pair", "pairs")} left" }
    </span>
  </div>
  <PairDrawing first={question.first} second={question.second}/>
  <div class="verdicts" class.saving={is_saving}>
    for command in commands key command.keys {
      <button
        aria-label={command.label}
        class.ghost={command.id is :skip}
        on.click={on.press(command.id)}
      >
        if command.id is :judge(verdict) { <VerdictIcon verdict={verdict}/> }
        {command.label}
        <span class="wide-only"><shortcuts.KeyCaps keys={command.keys}/></span>
      </button>
    }
  </div>
}

view LastAnswer(ballot: Ballot, on.undo) {
  verdict = ballot.verdict else panic("a ballot that was just saved has a verdict")

  <div class="row last-answer">
    <PairPatch first={ballot.first} second={ballot.second}/>
    <span>"You {verdict_words(verdict)}."</span>
    <a class="button ghost small end" href={pair_address(ballot.first, ballot.second)}>
      "Add a note"
    </a>
    <button class="ghost small" on.click={on.undo()}>"Undo"</button>
  </div>
}
