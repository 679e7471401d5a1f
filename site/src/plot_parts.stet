// Small views of plots, which several screens use.
import ../../share/harvest { Outcome, Progress }
import ./figures { tonnes }

pub view PlotYield(outcome: Outcome) {
  match outcome {
    :missing => <span class="muted" role="img" aria-label="Not reported">"–"</span>
    :harvested(harvest) => "{tonnes(harvest.per_hectare())}"
    :failed(_) => <span class="danger">"Failed"</span>
  }
}

pub view ProgressBadge(progress: Progress) {
  <span class="badge" class.success={progress is :complete} class.warning={progress is :under_way}>
    {progress.label}
  </span>
}
