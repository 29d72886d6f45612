// Who comes to town. It all follows from the town's number, so two people can play the same town.
import random { Rng }
import ./island { Plot, distance, plots }
import ./town { FamilySize, Household }
import ./wards { Ward, WardMap }
import ./wishes { Wish }

pub const turns_per_term = 10
pub const term_count = 4
pub const turn_count = turns_per_term * term_count

pub const town_count = 9999
pub type TownNumber = Int where 1 <= it <= town_count

// The founders are already there, one household to a ward. The newcomers are the player's to place.
pub data Arrivals { founders: List<(Plot, Household)>, newcomers: List<Household> }

// Every term brings the same mix in a new order: 11 people for parks, 8 for markets, 6 for
// fountains.
const term_mix: List<(Wish, FamilySize)> = [
  (:park, 4), (:park, 3), (:park, 2), (:park, 2),
  (:market, 4), (:market, 3), (:market, 1),
  (:fountain, 3), (:fountain, 2), (:fountain, 1),
]

const founding_wishes: List<Wish> = [:park, :park, :market, :market, :fountain]

const surnames: List<Text> = [
  "Applewhite", "Bagshaw", "Bellwether", "Bramble", "Budge", "Chowdhury", "Cobbold", "Crumb",
  "Dimmock", "Dunwoody", "Eze", "Fairweather", "Fenn", "Fiddler", "Gallo", "Goodbody", "Haddad",
  "Hobnail", "Inchbald", "Ito", "Jellicoe", "Kettle", "Kowal", "Larkin", "Lindqvist", "Mensah",
  "Mudge", "Nettle", "Novak", "Oddie", "Okafor", "Pemble", "Pinto", "Quill", "Rahman", "Rudge",
  "Sato", "Sprocket", "Tibble", "Twigg", "Underhill", "Varga", "Wimbush", "Yeo", "Zeller",
]

pub fn deal(number: TownNumber) -> Arrivals {
  claim result.founders.size == 5 and result.newcomers.size == 40

  var rng = random.new(number)
  var mix = shuffled(founding_wishes, edit rng).map(wish => (wish, FamilySize(2)))
  for _ in 0..term_count { mix.append(shuffled(term_mix, edit rng)) }

  names = shuffled(surnames, edit rng)
  households = List.filled_by(mix.size, at => Household {
    surname: names[at],
    wish: mix[at].0,
    size: mix[at].1,
  })

  founders = Ward.all.map(ward => (founding_plot(ward, edit rng), households[Int(ward)]))
  Arrivals { founders, newcomers: households[founders.size..] }
}

fn founding_plot(ward: Ward, edit rng: Rng) -> Plot {
  map = WardMap()
  near_hall = plots.filter(plot => map.owners[plot] == ward and 1 <= distance(plot, ward.hall) <= 3)
  rng.choice(near_hall) else panic("a ward starts with no land")
}

fn shuffled<T: Copy>(items: [T], edit rng: Rng) -> List<T> {
  var mixed: List<T> = items
  rng.shuffle(edit mixed)
  mixed
}

pub fn town_name(number: TownNumber) -> Text {
  prefixes = ["Nether", "Much", "Little", "Upper", "Long", "Great", "Old"]
  places = [
    "Dither", "Wriggling", "Squirming", "Fidget", "Meander", "Wobbleton", "Slither", "Twitching",
    "Quibble", "Muddlecombe", "Jiggling",
  ]
  "{prefixes[number % prefixes.size]} {places[number % places.size]}"
}
