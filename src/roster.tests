const two_bos: List<Member> = [
  Member { account_name: "Bo Larsen", crew_name: "Bo" },
  Member { account_name: "Bo Smith", crew_name: "Bo" },
  Member { account_name: "José Ruiz", crew_name: "Pepe" },
]

test "a driver goes by either of their names, however it's spelled, and by no other" {
  for (one, other, is_same) in [
    ("Ed", " ED\u{a0}", true),
    ("bo", "BO LARSEN", true),
    ("bo", "Bo Smith", true),
    ("pepe", "JOSE\u{301} RUIZ", true),
    ("Bo Larsen", "Bo Smith", false),
    ("Bo", "Bobby", false),
    ("Bo", "Pepe", false),
  ] {
    expect aliases(two_bos, one).has(other) == is_same
    expect aliases(two_bos, other).has(one) == is_same
  }
}
