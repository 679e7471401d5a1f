// A plot's query, and the buttons that check it, for the Checks tab and the farm's page.
import calls
import ../../share/harvest { Outcome }
import ../../src/checks { Question, Revision }
import ../../src/state { Remark }
import ./figures { describe, tonnes }
import ./moved_cards

pub view QuestionAndAnswer(question: Question) {
  <dl class="question">
    <dt>"Question"</dt>
    <dd class="typed">"“{question.text}”"</dd>
    <dt>"As queried"</dt>
    <dd>{with_yield(question.as_queried.outcome)}</dd>
    <dt>"Answer"</dt>
    <dd class="typed">
      if question.reply is some(reply) {
        "“{reply}”"
      } else if question.is_answered {
        "A new report"
      } else {
        "None yet"
      }
    </dd>
  </dl>
}

fn with_yield(outcome: Outcome) -> Text {
  :harvested(harvest) = outcome else return describe(outcome)
  "{tonnes(harvest.per_hectare())} t/ha, {describe(outcome)}"
}

pub fn may_be_queried(outcome: Outcome, question: Question?) -> Bool {
  outcome is not :missing and question?.is_answered != false
}

// `name` tells this plot's buttons from the others'.
pub view CheckButtons(name: Str, revision: Revision, may_query: Bool, may_accept: Bool) {
  live decision = calls.deciding_on(revision)
  var is_asking = false
  var known_report_id = revision.report_id
  var warned_of: Revision? = none

  // Sends the question, or else accepts. `decision` can't say what it was that changed.
  fn decide(question: Remark?) {
    is_report_new = revision.report_id != @known_report_id
    @known_report_id = revision.report_id
    if question is none and moved_cards.may_have_just_moved(revision) {
      @warned_of = revision
      also = if is_report_new { " and this plot's report has changed too," } else { "" }
      what_happened = "The list has changed,{also} so nothing was accepted."
      fail calls.invalid("{what_happened} Read it, and try again.")
    }

    // allow(unchecked-edit): she was stopped above on this very revision, and once is enough.
    seen = if @warned_of == revision { calls.Seen.of(revision) } else { @decision.seen }
    {
      match question {
        some(text) => await Server.checks.ask(seen, text)
        none => await Server.checks.accept(seen)
      }
    } catch e {
      if e.code != "changed_elsewhere" or not is_report_new { fail e }
      fail calls.invalid("This plot's report has changed since you looked. Read it, and try again.")
    }

    moved_cards.note_own_step(seen.value, if question is none { :acceptance } else { :query })
    @is_asking = false
  }

  if @is_asking and may_query {
    <RemarkForm
      label="Your question"
      verb="Send query"
      on.send={await decide(value)}
      on.cancel={@is_asking = false}
    />
  } else if may_query or may_accept {
    <div class="row">
      if may_accept {
        <button aria-label="Accept {name}" on.click={await decide(none)}>"Accept"</button>
      }
      if may_query {
        <button aria-label="Query {name}" on.click={@is_asking = true}>"Query"</button>
      }
    </div>
  }
}

pub view ReplyButton(name: Str, revision: Revision) {
  live decision = calls.deciding_on(revision)
  var is_replying = false

  if @is_replying {
    <RemarkForm
      label="Your reply"
      verb="Send reply"
      on.send={await Server.checks.reply(@decision.seen, value)}
      on.cancel={@is_replying = false}
    />
  } else {
    <div class="row">
      <button class="primary" aria-label="Reply on {name}" on.click={@is_replying = true}>
        "Reply"
      </button>
      <small class="muted">"Changing the report answers it too."</small>
    </div>
  }
}

view RemarkForm(label: Str, verb: Str, on.send: Remark, on.cancel) {
  <form on.submit={await on.send(form)}>
    <div><label>{label} <textarea name="value" autofocus></textarea></label></div>
    <footer>
      <button type="button" on.click={on.cancel()}>"Cancel"</button>
      <button class="primary">{verb}</button>
    </footer>
  </form>
}
