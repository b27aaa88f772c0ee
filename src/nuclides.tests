test "each symbol finds its own nuclide, in either case" {
  for known in all {
    expect find(known.symbol) == some(known)
    expect find(known.symbol.upper_ascii()) == some(known)
  }
}

// Tc-99 lasts 211,000 years, and Tc-99m six hours.
expect find("Tc-99") is none
expect find("") is none

test "half-lives are in seconds" {
  for (symbol, seconds) in [
    ("F-18", 6_586.0),
    ("Tc-99m", 21_625.0),
    ("I-131", 693_400.0),
    ("H-3", 3.888e8),
  ] {
    expect find(symbol) is some(found) and (found.half_life_seconds / seconds - 1.0).abs() < 0.001
  }
}
