test "each symbol finds its own nuclide, in either case" {
  for known in all {
    expect find(known.symbol) == some(known)
    expect find(known.symbol.upper_ascii()) == some(known)
  }
}

// Tc-99 lasts 211,000 years, and Tc-99m six hours.
expect find("Tc-99") is none
expect find("") is none

// These are all in seconds, so that they catch a wrong unit. Like the module's, they were written
// with no reference at hand.
const in_seconds: List<(Text, F64)> = [
  ("H-3", 3.888e8),
  ("C-11", 1.222e3),
  ("C-14", 1.799e11),
  ("N-13", 5.979e2),
  ("O-15", 1.222e2),
  ("F-18", 6.586e3),
  ("Na-22", 8.211e7),
  ("P-32", 1.233e6),
  ("P-33", 2.190e6),
  ("S-35", 7.549e6),
  ("Cl-36", 9.499e12),
  ("Ca-45", 1.405e7),
  ("Cr-51", 2.394e6),
  ("Fe-55", 8.659e7),
  ("Fe-59", 3.844e6),
  ("Co-57", 2.348e7),
  ("Co-60", 1.663e8),
  ("Ni-63", 3.194e9),
  ("Cu-64", 4.572e4),
  ("Ga-67", 2.818e5),
  ("Ga-68", 4.063e3),
  ("Ge-68", 2.341e7),
  ("Rb-86", 1.611e6),
  ("Sr-89", 4.369e6),
  ("Sr-90", 9.085e8),
  ("Y-90", 2.306e5),
  ("Zr-89", 2.823e5),
  ("Mo-99", 2.374e5),
  ("Tc-99m", 2.1625e4),
  ("In-111", 2.423e5),
  ("I-123", 4.760e4),
  ("I-124", 3.608e5),
  ("I-125", 5.132e6),
  ("I-131", 6.934e5),
  ("Cs-137", 9.492e8),
  ("Ba-133", 3.330e8),
  ("Sm-153", 1.666e5),
  ("Lu-177", 5.743e5),
  ("Ir-192", 6.379e6),
  ("Tl-201", 2.628e5),
  ("Ra-223", 9.876e5),
  ("Ac-225", 8.571e5),
  ("Am-241", 1.365e10),
]

test "half-lives are in seconds" {
  expect all.map(known => known.symbol) == in_seconds.map(pinned => pinned.0)
  (symbol, seconds) = each(in_seconds)
  expect find(symbol) is some(found) and (found.half_life_seconds / seconds - 1.0).abs() < 0.001
}
