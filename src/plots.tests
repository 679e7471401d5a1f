import calls { ExportCall, Seen }
import tasks
import server/scenarios { TestClient, anonymous, kill, start, wait }
import ../share/harvest { Outcome, harvested }
import ./account { signed_in }
import ./farms { Team, assign, farm_named, team }
import ./main { play }
import ./people { invited }

with scenarios

// Reports on the plot at `position` in the trial's order, whatever has been said of it before.
pub fn report_plot(
  officer: TestClient,
  farm_id: Str,
  position: Int,
  outcome: Outcome,
  note: Str = "",
) {
  plot = copy officer.send(Server.plots.field_book(farm_id)).plots[position]
  change = Edit.of(plot.finding, Finding { outcome, note })
  _ = officer.send(Server.plots.report(farm_id, plot.variety, change))
}

// The call from a screen on which Hardy is still unreported.
pub fn first_report(farm_id: Str, outcome: Outcome) -> ExportCall<Finding> {
  Server.plots.report(
    farm_id,
    Variety { id: 1, name: "Hardy" },
    Edit.of(Finding {}, Finding { outcome }),
  )
}

fn outcomes(reader: TestClient, farm_id: Str) -> List<Outcome> {
  reader.send(Server.plots.field_book(farm_id)).plots.map(plot => plot.finding.outcome)
}

fn history(reader: TestClient, farm_id: Str) -> List<Text> {
  reader.send(Server.plots.field_book(farm_id)).history.map(it => "{it.variety} by {it.author}")
}

test "the newest report counts, and the earlier ones stay in the history" {
  play(() => {
    Team { bisi, ada, farm_id, .. } = team()
    report_plot(ada, farm_id, 0, harvested(25, 5))
    report_plot(ada, farm_id, 1, :failed(:drought))
    kill()
    start([])
    report_plot(ada, farm_id, 0, harvested(25, 50))
    report_plot(ada, farm_id, 0, harvested(25, 50))  // This changes nothing, so it isn't recorded.
    expect outcomes(bisi, farm_id) == [harvested(25, 50), :failed(:drought)]

    (musa, musa_id) = invited("musa")
    assign(bisi, farm_id, musa_id)
    report_plot(musa, farm_id, 1, :missing)
    expect outcomes(bisi, farm_id) == [harvested(25, 50), :missing]
    expect history(bisi, farm_id)
      == ["Bounty by musa", "Hardy by ada", "Bounty by ada", "Hardy by ada"]
  })
}

test "nobody but a farm's officer can report on it" {
  play(() => {
    Team { bisi, ada, trial_id, farm_id, .. } = team()
    (musa, musa_id) = invited("musa")
    unassigned = bisi.send(Server.farms.add(trial_id, farm_named("Gboko")))
    _ = bisi.send(Server.farms.add(trial_id, farm_named("Uromi", musa_id)))
    reporting = first_report(farm_id, harvested(25, 50))
    expect musa.send(reporting) fails e and e.kind is :not_found
    expect anonymous().send(reporting) fails e and e.kind is :signed_out
    expect ada.send(first_report(unassigned, harvested(25, 50))) fails e and e.kind is :not_found
    for breeder in [copy bisi, signed_in("admin")] {
      expect not breeder.send(Server.plots.field_book(farm_id)).may_report
      expect breeder.send(reporting) fails e and e.kind is :forbidden
    }

    assign(bisi, farm_id, musa_id)
    expect ada.send(reporting) fails e and e.message.contains("isn't assigned to you")
    expect history(bisi, farm_id).is_empty()
  })
}

test "a report for a variety that the trial doesn't have is refused" {
  play(() => {
    Team { ada, farm_id, .. } = team()
    change = Edit.of(Finding {}, Finding { outcome: :failed(:pests) })
    for variety in [Variety { id: 3, name: "Hardy" }, Variety { id: 1, name: "Bounty" }] {
      expect ada.send(Server.plots.report(farm_id, variety, change)) fails e
        and e.message.starts_with("The breeder has changed this variety.")
    }
  })
}

test "of several reports that are sent at once for one plot, just one is saved" {
  play(() => {
    Team { ada, farm_id, .. } = team()
    sent = [harvested(25, 40), harvested(25, 50), Outcome.failed(:pests)]
    replies = tasks.map_index(sent.size, i => ada.post_call(first_report(farm_id, sent[i])))
    expect replies.count(reply => reply.status() == 200) == 1
    winner = replies.find_where(reply => reply.status() == 200) else panic("one was saved")
    expect outcomes(ada, farm_id) == [sent[winner], :missing] and history(ada, farm_id).size == 1
  })
}

test "a farm is either removed or reported on, if both happen at once" {
  play(() => {
    Team { bisi, ada, trial_id, farm_id, .. } = team()
    removing = Server.farms.remove(Seen.of(bisi.send(Server.farms.setup(farm_id))))
    (removal_delay, report_delay) = each((0s, 0s), (0s, 1s), (1s, 0s))
    statuses = tasks.map_index(2, i => {
      wait(if i == 0 { removal_delay } else { report_delay })
      if i == 0 {
        bisi.post_call(removing).status()
      } else {
        ada.post_call(first_report(farm_id, :failed(:pests))).status()
      }
    })

    is_kept = not bisi.send(Server.farms.in_trial(trial_id)).is_empty()
    expect statuses == if is_kept { [400, 200] } else { [200, 404] }
  })
}

test "a report is saved once, even if the server crashes or its disk fails" {
  play(() => {
    Team { ada, farm_id, .. } = team()
    same_call = ada.with_header("idempotency-key", "first-report")
    _ = simulate(() => same_call.post_call(first_report(farm_id, harvested(25, 50))))
    _ = same_call.send(first_report(farm_id, harvested(25, 50)))
    expect outcomes(ada, farm_id) == [harvested(25, 50), :missing]
      and history(ada, farm_id).size == 1
  })
}
