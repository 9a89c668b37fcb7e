test "each crop has its standard weight for a bushel" {
  expect Crop.all.map(crop => "{crop.label} {crop.pounds_per_bushel}").join(", ")
    == "Wheat 60, Corn 56, Soybeans 60, Sorghum 56, Barley 48, Oats 32, Canola 50, Rye 56"
}
