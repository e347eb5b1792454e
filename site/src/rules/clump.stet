// A clump is a mat of roots and the stems on it. It's centered on its eldest living stem, the
// mother, so it takes a step each time that a mother dies.
import ./plot { Spot }

pub data Step { week: Int, spot: Spot }

pub data Clump {
  planted: Step,
  steps: List<Step> = [],
  ended: Int? = none,  // The week in which its last stem went.
  is_helped: Bool = false,
}

pub fn Clump.is_living(self) -> Bool { @ended is none }

pub fn Clump.center(self) -> Spot { @steps.last()?.spot else @planted.spot }

// Each place where it had stood by a given week, from the first.
pub fn Clump.trail(self, week: Int) -> List<Step> {
  ([@planted] + @steps).filter(step => step.week <= week)
}

pub fn Clump.meters_walked(self, week: Int) -> F64 {
  trail = @trail(week)
  var meters = 0.0
  for at in 1..trail.size { meters += trail[at - 1].spot.meters_to(trail[at].spot) }
  meters
}

// A new clump's roots take thirty weeks to spread. This is how far they've come, as a percentage.
pub fn Clump.root_strength(self, week: Int) -> Int { min(40 + 2 * (week - @planted.week), 100) }

table Name | word: Str  | meaning: Str {
  amahoro  | "Amahoro"  | "peace"
  izuba    | "Izuba"    | "sun"
  imvura   | "Imvura"   | "rain"
  ukwezi   | "Ukwezi"   | "moon"
  ingoma   | "Ingoma"   | "drum"
  ubuki    | "Ubuki"    | "honey"
  inuma    | "Inuma"    | "dove"
  isaro    | "Isaro"    | "bead"
  igicu    | "Igicu"    | "cloud"
  umuseke  | "Umuseke"  | "dawn"
  agaseke  | "Agaseke"  | "little basket"
  inyange  | "Inyange"  | "egret"
  umuyaga  | "Umuyaga"  | "wind"
  urumuri  | "Urumuri"  | "light"
  inanga   | "Inanga"   | "zither"
  amata    | "Amata"    | "milk"
  umusambi | "Umusambi" | "crowned crane"
  ineza    | "Ineza"    | "kindness"
  umugezi  | "Umugezi"  | "stream"
  inzovu   | "Inzovu"   | "elephant"
}

// Clumps are named in Kinyarwanda, in the order that they're planted.
pub fn name(id: Int) -> Text {
  (word, round) = (Name.all[id % Name.all.size].word, id / Name.all.size)
  if round == 0 { word } else { "{word} {round + 1}" }
}

pub fn meaning(id: Int) -> Text { Name.all[id % Name.all.size].meaning }
