// One pair of shades, and everything that has been said about it.
import avatar { Avatar }
import calls
import widgets/relative_time { RelativeTime }
import ../../share/shades { hex }
import ../../src/judging { Ballot, Opinion }
import ../../src/register { Verdict }
import ./drawings { PairDrawing }
import ./layout { Field, Shell }
import ./standings { StandingBadge, VerdictIcon, verdict_words }

view PairScreen(first: Text, second: Text) at "/pairs/{first}/{second}" in Shell {
  live record = await Server.judging.record(first, second)
  live ballot = @record.ballot
  live heading = "{hex(@ballot.first)} and {hex(@ballot.second)}"

  <title>"{@heading} · Distinct"</title>
  <header>
    <hgroup>
      <h1>{@heading}</h1>
      <p>"A judgment counts wherever these exact shades meet."</p>
    </hgroup>
    <StandingBadge standing={@record.standing}/>
  </header>
  <div class="with-aside">
    <div class="stack">
      <PairDrawing first={@ballot.first} second={@ballot.second}/>
      if @record.standing is :same_shade {
        <p class="alert">"These are the very same shade, so there's nothing to judge."</p>
      } else {
        <BallotForm ballot={@ballot}/>
      }
    </div>
    <aside class="stack">
      <h2>"On record"</h2>
      if @record.opinions.is_empty() { <p class="muted">"Nobody has judged this pair yet."</p> }
      for opinion in @record.opinions { <OpinionRow opinion={opinion}/> }
      if not @record.places.is_empty() {
        <h2>"In use as"</h2>
        <ul class="uses">
          for place in @record.places { <li>{place}</li> }
        </ul>
      }
    </aside>
  </div>
}

view BallotForm(ballot: Ballot) {
  live decision = calls.deciding_on(ballot)

  // Enter in the note keeps their verdict, and never chooses one for them.
  <form
    on.submit={
      verdict = ballot.verdict else fail calls.invalid("Choose an answer to save your note with.")
      _ = await Server.judging.judge(@decision.seen, verdict, form)
    }
  >
    <Field
      label="Note (optional)"
      name="note"
      value={ballot.note}
      placeholder="What you see, saved with your answer"
      autocomplete="off"
    />
    <div class="verdicts">
      for verdict in Verdict.all {
        <button
          type="button"
          aria-pressed={ballot.verdict == verdict}
          on.click={_ = await Server.judging.judge(@decision.seen, verdict, form)}
        >
          <VerdictIcon verdict={verdict}/>
          "I {verdict_words(verdict)}"
        </button>
      }
    </div>
    if ballot.verdict is not none {
      <div class="row">
        <span class="muted">"Only you can change your answer."</span>
        <button class="ghost small end">"Save note"</button>
        <button
          type="button"
          class="ghost small"
          on.click={await Server.judging.take_back(@decision.seen)}
        >
          "Take back my judgment"
        </button>
      </div>
    }
  </form>
}

view OpinionRow(opinion: Opinion) {
  <div class="opinion">
    <Avatar name={opinion.reviewer}/>
    <div>
      <p class="opinion-line">
        <strong>{opinion.reviewer}</strong>" {verdict_words(opinion.verdict)}"
      </p>
      if not opinion.note.is_blank() { <p><q>{opinion.note}</q></p> }
      <small class="muted">
        if opinion.vision is some(kind) { "{kind.label} · " }
        <RelativeTime at={opinion.at} is_past={true}/>
      </small>
    </div>
    <VerdictIcon verdict={opinion.verdict}/>
  </div>
}
