// Inventing a critic. Each table number always seats the same one.
import random { Rng }
import ./aspect { Readings }
import ./dish { Dish }
import ./dream { dream_of }
import ./plating { Plating }
import ./review { pleases }
import ./survey { survey }
import ./taste { Liking, Taste, Worth }

pub const last_table = 99_999

pub type TableNumber = Int where 1 <= it <= last_table

// A manner decides how a critic speaks, and has no bearing on the marks.
pub type Manner = withering | theatrical | pedantic

// Only `Critic.new` can make a critic, and nothing can change one.
pub type Critic {
  pub readonly table_number: TableNumber,
  pub readonly name: Text,
  pub readonly paper: Text,
  pub readonly manner: Manner,
  pub readonly taste: Taste,
  pub readonly dream: Plating,
}
  // There is a plate that would earn full marks, and it has no more spoonfuls than the chef gets.
  claim @dream.splashes.size <= 6
  claim survey(@dream) is some(found) and pleases(@taste, found.readings())

const first_names: List<Text> = [
  "Octavia", "Lucien", "Hortense", "Barnaby", "Ingrid", "Casimir", "Philippa", "Anselm", "Noor",
  "Thaddeus", "Yumiko", "Evander", "Cosima", "Ignatius", "Adaeze", "Leopold",
]

const surnames: List<Text> = [
  "Quill", "Vinaigre", "Sourwood", "Pith", "Marrow", "Crabtree", "Von Aspic", "Grimaldi", "Tartt",
  "Bitterling", "Sloe", "Fennimore", "Brine", "Thistlewick", "Rind", "Gristle",
]

const papers: List<Text> = [
  "The Evening Ladle", "The Daily Reduction", "Modern Garnish", "The Sunday Skewer",
  "Plate Quarterly", "The Morning Gripe", "Napkin Review", "The Thin Broth",
]

pub fn Critic.new(table_number: TableNumber) -> Critic {
  claim result.table_number == table_number and result.dream.dish == order_at(table_number)

  var rng = random.new(table_number)
  Guest { name, paper, manner, dish } = guest_from(edit rng)
  loop {
    dream = dream_of(dish, edit rng)
    found = survey(dream) else continue
    taste = taste_around(found.readings(), edit rng)
    return Critic { table_number, name, paper, manner, taste, dream }
  }
}

// The dish that's ordered at a table. It's far quicker to ask this than to invent the critic.
pub fn order_at(table_number: TableNumber) -> Dish {
  var rng = random.new(table_number)
  guest_from(edit rng).dish
}

data Guest { name: Text, paper: Text, manner: Manner, dish: Dish }

fn guest_from(edit rng: Rng) -> Guest {
  name = "{pick(first_names, edit rng)} {pick(surnames, edit rng)}"
  paper = pick(papers, edit rng)
  manner = pick(Manner.all, edit rng)
  Guest { name, paper, manner, dish: pick(Dish.all, edit rng) }
}

// The readings of the critic's secret plate.
pub fn Critic.ideal(self) -> Readings {
  claim survey(@dream) is some(found) and result == found.readings()

  (survey(@dream) else panic("a dream has sauce on it")).readings()
}

fn taste_around(ideal: Readings, edit rng: Rng) -> Taste {
  claim pleases(result, ideal)

  var worths: List<Worth> = [40, 25, 20, 15]
  rng.shuffle(edit worths)
  Taste {
    balance: liking_around(ideal.balance, 7, worths[0]),
    space: liking_around(ideal.space, 1, worths[1]),
    spots: liking_around(ideal.spots, 1 + ideal.spots / 6, worths[2]),
    sweep: liking_around(ideal.sweep, 15, worths[3]),
  }
}

fn liking_around(ideal: Size, leeway: Size, worth: Worth) -> Liking {
  Liking { low: max(ideal - leeway, 0), high: ideal + leeway, worth }
}

fn pick<T: Copy>(choices: [T], edit rng: Rng) -> T {
  rng.choice(choices) else panic("there's nothing to choose from")
}
