// How numbers are written.
import ../../share/harvest { Measure, Outcome }

// Writes kg/ha as t/ha, to one decimal. Halves round away from zero.
pub fn tonnes(kg: Int) -> Text {
  tenths = (kg.abs() + 50) / 100
  "{if kg < 0 and tenths > 0 { "−" } else { "" }}{tenths / 10}.{tenths % 10}"
}

expect [0, 49, 50, 16_667, 19_950].map(tonnes) == ["0.0", "0.0", "0.1", "16.7", "20.0"]
expect [-49, -1_250].map(tonnes) == ["0.0", "−1.3"]

pub fn tick_label(kg: Int) -> Text {
  if kg % 1_000 == 0 { "{kg / 1_000}" } else { tonnes(kg) }
}

// A line can dip below zero, but a harvest can't.
pub fn fitted_tonnes(kg: Int) -> Text {
  if kg <= -50 { "below 0" } else { tonnes(kg) }
}

expect [-50, -49, 1_200].map(fitted_tonnes) == ["below 0", "0.0", "1.2"]

// A lead that would be written as 0.0 could be taken for a tie.
pub fn gap_tonnes(kg: Int) -> Text {
  if kg < 50 { "under 0.1" } else { tonnes(kg) }
}

expect [1, 49, 50].map(gap_tonnes) == ["under 0.1", "under 0.1", "0.1"]

// Writes an area or a weight without the zeros that end its decimals.
pub fn measure(value: Measure) -> Text {
  text = "{value}"
  Text(text.strip_suffix(".00") else text.strip_suffix("0") else text)
}

expect [Measure(20), 12.5, 0.05].map(measure) == ["20", "12.5", "0.05"]

pub fn describe(outcome: Outcome) -> Text {
  match outcome {
    :missing => "Not reported"
    :harvested(harvest) => "{measure(harvest.weight)} kg from {measure(harvest.area)} m²"
    :failed(cause) => "Failed: {cause.label}"
  }
}
