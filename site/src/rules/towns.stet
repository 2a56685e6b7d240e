// How much freight leaves a town. `chance` is the percent chance that one of its typical loads is
// offered at a given rate in one round of calls.
pub table Trade | label: Str | chance: Int {
  busy          | "Busy"     | 15
  steady        | "Steady"   | 9
  thin          | "Thin"     | 6
  scarce        | "Scarce"   | 3
}

// The towns are real and roughly in place, but their trade is made up.
pub table Town | label: Str  | trade: Trade | latitude: F64 | longitude: F64 {
  ahmedabad    | "Ahmedabad" | :busy        | 23.0          | 72.6
  bengaluru    | "Bengaluru" | :steady      | 13.0          | 77.6
  chennai      | "Chennai"   | :busy        | 13.1          | 80.2
  cuttack      | "Cuttack"   | :thin        | 20.5          | 85.9
  delhi        | "Delhi"     | :busy        | 28.6          | 77.2
  hyderabad    | "Hyderabad" | :busy        | 17.4          | 78.5
  indore       | "Indore"    | :steady      | 22.7          | 75.9
  jabalpur     | "Jabalpur"  | :thin        | 23.2          | 79.9
  jagdalpur    | "Jagdalpur" | :scarce      | 19.1          | 82.0
  jaipur       | "Jaipur"    | :steady      | 26.9          | 75.8
  jaisalmer    | "Jaisalmer" | :scarce      | 26.9          | 70.9
  kanpur       | "Kanpur"    | :steady      | 26.4          | 80.3
  kochi        | "Kochi"     | :thin        | 10.0          | 76.3
  kolkata      | "Kolkata"   | :steady      | 22.6          | 88.3
  mumbai       | "Mumbai"    | :busy        | 19.1          | 72.9
  nagpur       | "Nagpur"    | :busy        | 21.1          | 79.1
  panaji       | "Panaji"    | :scarce      | 15.5          | 73.9
  patna        | "Patna"     | :scarce      | 25.6          | 85.1
  pune         | "Pune"      | :steady      | 18.5          | 73.9
  raipur       | "Raipur"    | :steady      | 21.3          | 81.6
  vizag        | "Vizag"     | :steady      | 17.7          | 83.2
}
