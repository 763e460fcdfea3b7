// The stars that a round earns, and the book that keeps each dish's best.
import json { Json }
import ./round { Round }

pub const most_stars = 3
pub type Stars = Int where 0 <= it <= most_stars

// Dough in every cup earns one star, and each of these earns another.
pub data Review { is_on_par: Bool, is_exact: Bool }

pub fn Review.stars(self) -> Stars {
  1 + (if @is_on_par { 1 } else { 0 }) + (if @is_exact { 1 } else { 0 })
}

pub fn review(round: Round) -> Review? {
  spec griddle = round.griddle
  claim (result is none) == any dough in griddle.doughs { dough is none }
  claim if result is some(review) {
    review.is_on_par == (round.attempts.size <= round.dish.recipe.size)
      and review.is_exact
        == every index, cup in round.dish.pan.cups { griddle.doughs[index] == cup.order.ideal }
  }

  if not round.griddle.is_won() { return none }
  Review { is_on_par: round.griddle.flicks <= round.dish.par(), is_exact: round.griddle.is_ideal() }
}

// It's kept by each dish's name, so that the menu can be put in another order.
pub type Scorebook { best: Map<Text, Stars> = Map() }
pub Scorebook is Json

pub fn Scorebook.new() -> Scorebook { Scorebook {} }

// Leaves out each entry that makes no sense. Returns none if the text isn't a list of stars at all.
pub fn read(text: Str) -> Scorebook? { json.try_decode<Scorebook>(text) else salvage(text) }

fn salvage(text: Str) -> Scorebook? {
  lenient = json.Options { allow_duplicates: true, keep_deeper_raw: true }
  saved = json.parse_with(text, lenient) catch _ { return none }
  var book = Scorebook()
  for entry in try saved.at("best").as_object() {
    book.record(entry.name, json.try_decode<Stars>(entry.value.json()) else continue)
  }

  book
}

pub fn Scorebook.stars_for(self, name: Str) -> Stars { @best.get(name) else 0 }

pub fn Scorebook.record(edit self, name: Str, stars: Stars) {
  claim @stars_for(name) == max(stars, old @stars_for(name))
  claim every other, best in old @best { @stars_for(other) >= best }
  claim every other: Text { other == name or @stars_for(other) == old @stars_for(other) }

  @best[name] = max(stars, @stars_for(name))
}

pub fn Scorebook.with_best_of(take self, other: Scorebook) -> Scorebook {
  claim every name: Text {
    result.stars_for(name) == max(@stars_for(name), other.stars_for(name))
  }

  var both = self
  for name, stars in other.best { both.record(name, stars) }
  both
}
