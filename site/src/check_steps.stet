// Sends a breeder's query or acceptance of one plot, unless her screen was out of date. There are
// two guards against that:
// - `decision` stops either step, once, if the plot itself has had a new report or check.
// - moved_cards.stet stops an acceptance for a second after its card may have moved.
import calls { CallError, Seen }
import ../../src/checks { Revision }
import ../../src/state { Remark }
import ./moved_cards

pub helper guarded_steps(revision: Revision) {
  live decision = calls.deciding_on(revision)

  // One change can trip both guards. If moved_cards has stopped her, `decision` mustn't too.
  var already_stopped_on: Revision? = none

  // This stops nothing. It lets a refusal say that the report is new, which neither guard knows.
  var report_at_last_press = revision.report_id

  pub fn ask(question: Remark) {
    is_report_new = note_press()
    seen = as_seen()
    await Server.checks.ask(seen, question) catch e { fail explained(e, is_report_new) }
    moved_cards.note_own_step(seen.value, :query)
  }

  pub fn accept() {
    is_report_new = note_press()
    if moved_cards.may_have_just_moved(revision) {
      @already_stopped_on = revision
      fail list_has_changed(is_report_new)
    }

    seen = as_seen()
    await Server.checks.accept(seen) catch e { fail explained(e, is_report_new) }
    moved_cards.note_own_step(seen.value, :acceptance)
  }

  // Returns whether the plot's report has changed since the press before.
  fn note_press() -> Bool {
    is_report_new = revision.report_id != @report_at_last_press
    @report_at_last_press = revision.report_id
    is_report_new
  }

  fn as_seen() -> Seen<Revision> {
    // allow(unchecked-edit): she has been stopped on this very revision, and once is enough.
    if @already_stopped_on == revision { Seen.of(revision) } else { @decision.seen }
  }
}

fn list_has_changed(is_report_new: Bool) -> CallError {
  also = if is_report_new { " and this plot's report has changed too," } else { "" }
  calls.invalid("The list has changed,{also} so nothing was accepted. Read it, and try again.")
}

fn explained(error: CallError, is_report_new: Bool) -> CallError {
  if error.code != "changed_elsewhere" or not is_report_new { return error }
  calls.invalid("This plot's report has changed since you looked. Read it, and try again.")
}
