// The claims about a zone's results take this table's word for which states it has.
fn states_in(zone: Zone) -> Text {
  Region.all.filter(region => region.zone == zone).map(region => region.label).join(", ")
}

test states_in {
  :north_central => "Benue, FCT, Kogi, Kwara, Nasarawa, Niger, Plateau"
  :north_east    => "Adamawa, Bauchi, Borno, Gombe, Taraba, Yobe"
  :north_west    => "Jigawa, Kaduna, Kano, Katsina, Kebbi, Sokoto, Zamfara"
  :south_east    => "Abia, Anambra, Ebonyi, Enugu, Imo"
  :south_south   => "Akwa Ibom, Bayelsa, Cross River, Delta, Edo, Rivers"
  :south_west    => "Ekiti, Lagos, Ogun, Ondo, Osun, Oyo"
}
