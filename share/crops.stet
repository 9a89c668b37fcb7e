// The crops, with the standard weight of a bushel of each.
pub table Crop | label: Str | pounds_per_bushel: Int {
  wheat        | "Wheat"    | 60
  corn         | "Corn"     | 56
  soybeans     | "Soybeans" | 60
  sorghum      | "Sorghum"  | 56
  barley       | "Barley"   | 48
  oats         | "Oats"     | 32
  canola       | "Canola"   | 50
  rye          | "Rye"      | 56
}
