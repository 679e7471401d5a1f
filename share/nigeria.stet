// Where a farm is.

pub table Zone  | label: Str {
  north_central | "North Central"
  north_east    | "North East"
  north_west    | "North West"
  south_east    | "South East"
  south_south   | "South South"
  south_west    | "South West"
}

// The 36 states and the Federal Capital Territory.
pub table Region | label: Str    | zone: Zone {
  abia           | "Abia"        | :south_east
  adamawa        | "Adamawa"     | :north_east
  akwa_ibom      | "Akwa Ibom"   | :south_south
  anambra        | "Anambra"     | :south_east
  bauchi         | "Bauchi"      | :north_east
  bayelsa        | "Bayelsa"     | :south_south
  benue          | "Benue"       | :north_central
  borno          | "Borno"       | :north_east
  cross_river    | "Cross River" | :south_south
  delta          | "Delta"       | :south_south
  ebonyi         | "Ebonyi"      | :south_east
  edo            | "Edo"         | :south_south
  ekiti          | "Ekiti"       | :south_west
  enugu          | "Enugu"       | :south_east
  fct            | "FCT"         | :north_central
  gombe          | "Gombe"       | :north_east
  imo            | "Imo"         | :south_east
  jigawa         | "Jigawa"      | :north_west
  kaduna         | "Kaduna"      | :north_west
  kano           | "Kano"        | :north_west
  katsina        | "Katsina"     | :north_west
  kebbi          | "Kebbi"       | :north_west
  kogi           | "Kogi"        | :north_central
  kwara          | "Kwara"       | :north_central
  lagos          | "Lagos"       | :south_west
  nasarawa       | "Nasarawa"    | :north_central
  niger          | "Niger"       | :north_central
  ogun           | "Ogun"        | :south_west
  ondo           | "Ondo"        | :south_west
  osun           | "Osun"        | :south_west
  oyo            | "Oyo"         | :south_west
  plateau        | "Plateau"     | :north_central
  rivers         | "Rivers"      | :south_south
  sokoto         | "Sokoto"      | :north_west
  taraba         | "Taraba"      | :north_east
  yobe           | "Yobe"        | :north_east
  zamfara        | "Zamfara"     | :north_west
}
