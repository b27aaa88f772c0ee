// The nuclides that a wipe can be corrected for.

const minute = 60.0
const hour = 60.0 * minute
const day = 24.0 * hour
const year = 365.25 * day

pub type HalfLife = F64 where 1.0 <= it <= 1e18  // in seconds

pub data Nuclide { symbol: Text, half_life_seconds: HalfLife }

fn nuclide(symbol: Str, half_life_seconds: HalfLife) -> Nuclide {
  Nuclide { symbol, half_life_seconds }
}

pub const all: List<Nuclide> = [
  nuclide("H-3", 12.32 * year),
  nuclide("C-11", 20.36 * minute),
  nuclide("C-14", 5_700.0 * year),
  nuclide("N-13", 9.965 * minute),
  nuclide("O-15", 2.037 * minute),
  nuclide("F-18", 109.77 * minute),
  nuclide("Na-22", 2.602 * year),
  nuclide("P-32", 14.268 * day),
  nuclide("P-33", 25.35 * day),
  nuclide("S-35", 87.37 * day),
  nuclide("Cl-36", 301_000.0 * year),
  nuclide("Ca-45", 162.6 * day),
  nuclide("Cr-51", 27.70 * day),
  nuclide("Fe-55", 2.744 * year),
  nuclide("Fe-59", 44.49 * day),
  nuclide("Co-57", 271.74 * day),
  nuclide("Co-60", 5.271 * year),
  nuclide("Ni-63", 101.2 * year),
  nuclide("Cu-64", 12.70 * hour),
  nuclide("Ga-67", 3.262 * day),
  nuclide("Ga-68", 67.71 * minute),
  nuclide("Ge-68", 270.95 * day),
  nuclide("Rb-86", 18.64 * day),
  nuclide("Sr-89", 50.56 * day),
  nuclide("Sr-90", 28.79 * year),
  nuclide("Y-90", 64.05 * hour),
  nuclide("Zr-89", 78.41 * hour),
  nuclide("Mo-99", 65.94 * hour),
  nuclide("Tc-99m", 6.007 * hour),
  nuclide("In-111", 2.805 * day),
  nuclide("I-123", 13.22 * hour),
  nuclide("I-124", 4.176 * day),
  nuclide("I-125", 59.40 * day),
  nuclide("I-131", 8.025 * day),
  nuclide("Cs-137", 30.08 * year),
  nuclide("Ba-133", 10.55 * year),
  nuclide("Sm-153", 46.28 * hour),
  nuclide("Lu-177", 6.647 * day),
  nuclide("Ir-192", 73.83 * day),
  nuclide("Tl-201", 3.042 * day),
  nuclide("Ra-223", 11.43 * day),
  nuclide("Ac-225", 9.920 * day),
  nuclide("Am-241", 432.6 * year),
]

// Finds a nuclide by its symbol, such as Tc-99m, whatever the case of its letters.
pub fn find(symbol: Str) -> Nuclide? {
  claim match result {
    some(found) => all.has(found) and found.symbol.equals_no_case_ascii(symbol)
    none => not all.any(known => known.symbol.equals_no_case_ascii(symbol))
  }

  copy (try all.first_where(known => known.symbol.equals_no_case_ascii(symbol)))
}
