// What people wish for, and counts of those wishes.

// These are in order of cost, the cheapest first.
pub table Wish | plural: Str {
  park         | "parks"
  market       | "markets"
  fountain     | "fountains"
}

// A number for each wish, such as its votes or its buildings.
pub data Tally { parks: Int = 0, markets: Int = 0, fountains: Int = 0 }

pub fn Tally.by(count: fn(Wish) -> Int) -> Tally {
  Tally { parks: count(:park), markets: count(:market), fountains: count(:fountain) }
}

pub fn Tally.get(self, wish: Wish) -> Int {
  match wish {
    :park => @parks
    :market => @markets
    :fountain => @fountains
  }
}

pub fn Tally.total(self) -> Int { @parks + @markets + @fountains }

// How far a wish is ahead of its strongest rival. It's negative if the wish is behind.
pub fn Tally.lead(self, wish: Wish) -> Int {
  match wish {
    :park => @parks - max(@markets, @fountains)
    :market => @markets - max(@parks, @fountains)
    :fountain => @fountains - max(@parks, @markets)
  }
}

// The wish that has more than each of the others, if one has.
pub fn Tally.outright_leader(self) -> Wish? { Wish.all.first_where(wish => @lead(wish) > 0) }

expect Wish.all.map(wish => Tally { parks: 2, markets: 7, fountains: 4 }.lead(wish)) == [-5, 3, -3]
