// What people wish for, and counts of those wishes.

// These are in order of cost, the cheapest first.
pub table Wish | plural: Str {
  park         | "parks"
  market       | "markets"
  fountain     | "fountains"
}

// A number for each wish, such as its votes or its buildings.
pub data Tally { parks: Int = 0, markets: Int = 0, fountains: Int = 0 }

pub fn Tally.by(count: fn(Wish) -> Int) -> Tally {
  Tally { parks: count(:park), markets: count(:market), fountains: count(:fountain) }
}

pub fn Tally.get(self, wish: Wish) -> Int {
  match wish {
    :park => @parks
    :market => @markets
    :fountain => @fountains
  }
}

pub fn Tally.total(self) -> Int { @parks + @markets + @fountains }

// The wish that has the most. Of several that have as many, it's the cheapest.
pub fn Tally.winner(self) -> Wish {
  claim every wish: Wish { @get(wish) <= @get(result) }
  claim every wish: Wish {
    if @get(wish) == @get(result) { Int(result) <= Int(wish) }
  }

  if @parks >= @markets and @parks >= @fountains { return :park }
  if @markets >= @fountains { :market } else { :fountain }
}

// How far a wish is ahead of its strongest rival. It's negative if the wish is behind.
pub fn Tally.lead(self, wish: Wish) -> Int {
  match wish {
    :park => @parks - max(@markets, @fountains)
    :market => @markets - max(@parks, @fountains)
    :fountain => @fountains - max(@parks, @markets)
  }
}

expect Tally { parks: 2, markets: 3, fountains: 4 }.winner() == :fountain
expect Tally { parks: 2, markets: 4, fountains: 4 }.winner() == :market
expect Tally { parks: 4, markets: 4, fountains: 4 }.winner() == :park
expect Wish.all.map(wish => Tally { parks: 2, markets: 7, fountains: 4 }.lead(wish)) == [-5, 3, -3]
