// A plot's query, and the buttons that check it, for the Checks tab and the farm's page.
import calls
import ../../share/harvest { Outcome }
import ../../src/checks { Question, Revision }
import ../../src/state { Remark }
import ./check_steps { guarded_steps }
import ./figures { describe, tonnes }

pub view QuestionAndAnswer(question: Question) {
  <dl class="question">
    <dt>"Question"</dt>
    <dd class="typed">"“{question.text}”"</dd>
    <dt>"As queried"</dt>
    <dd>{with_yield(question.as_queried.outcome)}</dd>
    <dt>"Answer"</dt>
    <dd class="typed">
      if question.reply is some(reply) {
        "“{reply}”"
      } else if question.is_answered {
        "A new report"
      } else {
        "None yet"
      }
    </dd>
  </dl>
}

fn with_yield(outcome: Outcome) -> Text {
  :harvested(harvest) = outcome else return describe(outcome)
  "{tonnes(harvest.per_hectare())} t/ha, {describe(outcome)}"
}

pub fn may_be_queried(outcome: Outcome, question: Question?) -> Bool {
  outcome is not :missing and question?.is_answered != false
}

// For a farm's page. Here and below, `name` tells this plot's buttons from the others'.
pub view QueryButton(name: Str, revision: Revision, may_query: Bool) {
  live steps = guarded_steps(revision)
  var is_asking = false

  if @is_asking and may_query {
    <QuestionForm steps={@steps} on.close={@is_asking = false}/>
  } else if may_query {
    <div class="row">
      <button aria-label="Query {name}" on.click={@is_asking = true}>"Query"</button>
    </div>
  }
}

// For a card on the Checks tab.
pub view AcceptOrQueryButtons(name: Str, revision: Revision, may_query: Bool) {
  live steps = guarded_steps(revision)
  var is_asking = false

  if @is_asking and may_query {
    <QuestionForm steps={@steps} on.close={@is_asking = false}/>
  } else {
    <div class="row">
      <button
        aria-label="Accept {name}"
        on.click={
          await @steps.accept()
          @is_asking = false
        }
      >
        "Accept"
      </button>
      if may_query {
        <button aria-label="Query {name}" on.click={@is_asking = true}>"Query"</button>
      }
    </div>
  }
}

view QuestionForm(steps: guarded_steps, on.close) {
  <RemarkForm
    label="Your question"
    verb="Send query"
    on.send={
      await steps.ask(value)
      await on.close()
    }
    on.cancel={on.close()}
  />
}

pub view ReplyButton(name: Str, revision: Revision) {
  live decision = calls.deciding_on(revision)
  var is_replying = false

  if @is_replying {
    <RemarkForm
      label="Your reply"
      verb="Send reply"
      on.send={await Server.checks.reply(@decision.seen, value)}
      on.cancel={@is_replying = false}
    />
  } else {
    <div class="row">
      <button class="primary" aria-label="Reply on {name}" on.click={@is_replying = true}>
        "Reply"
      </button>
      <small class="muted">"Changing the report answers it too."</small>
    </div>
  }
}

view RemarkForm(label: Str, verb: Str, on.send: Remark, on.cancel) {
  <form on.submit={await on.send(form)}>
    <div><label>{label} <textarea name="value" autofocus></textarea></label></div>
    <footer>
      <button type="button" on.click={on.cancel()}>"Cancel"</button>
      <button class="primary">{verb}</button>
    </footer>
  </form>
}
