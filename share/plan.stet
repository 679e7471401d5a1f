// What a breeder decides about a trial. A form shows the message that follows each `where`.

pub const min_varieties = 2
pub const max_varieties = 8

pub type TrialName = Text
  where not it.is_blank() and it.char_count() <= 80, "Enter a name of up to 80 characters."

pub type VarietyName = Text
  where not it.is_blank() and it.char_count() <= 24, "Enter a name of up to 24 characters."

pub type Instructions = Text
  where it.char_count() <= 1_000, "Keep the instructions to 1,000 characters."

// Reports refer to a variety by its id, so that its spelling can be corrected.
pub data Variety { key id: Int, name: VarietyName }

// The names that a list, such as a trial's former names, has for this variety's id.
pub fn Variety.names_in(self, varieties: [Variety]) -> List<Text> {
  varieties.filter(other => other.id == @id).map(other => Text(other.name))
}

pub type Varieties = List<Variety>
  where min_varieties <= it.size <= max_varieties and have_own_ids(it), "Choose 2 to 8 varieties."

pub data Plan { name: TrialName, varieties: Varieties, instructions: Instructions = "" }

fn have_own_ids(varieties: [Variety]) -> Bool {
  varieties.all(variety => varieties.count(other => other.id == variety.id) == 1)
}
