// How numbers are written.

// Writes kg/ha as t/ha, to one decimal. Halves round away from zero.
pub fn tonnes(kg: Int) -> Text {
  tenths = (kg.abs() + 50) / 100
  "{if kg < 0 and tenths > 0 { "−" } else { "" }}{tenths / 10}.{tenths % 10}"
}

expect [0, 49, 50, 16_667, 19_950].map(tonnes) == ["0.0", "0.0", "0.1", "16.7", "20.0"]
expect [-49, -1_250].map(tonnes) == ["0.0", "−1.3"]
