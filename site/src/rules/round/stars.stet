// What a go has cost, and the stars that it earns.
part of round

pub type Stars = Int where 1 <= it <= 3

pub fn Round.misses(self) -> Int { @landed.count(flight => flight.ending is not :caught(_)) }

pub fn Round.sheets(self) -> Int { @traced.size }

pub fn Round.stars(self) -> Stars {
  claim (result == 3) == (@misses() + @traced.size <= 2 and not @has_peeked)
  claim (result == 1) == (@misses() + @traced.size > 5)

  stars_for(@misses() + @sheets(), @has_peeked)
}

table stars_for(misses_and_sheets: Int, has_peeked: Bool) -> Stars {
  0..=2 | false => 3
  0..=5 | _     => 2
  _     | _     => 1
}
