import ./menu
import ./samples { miss, perfect_shot, played }
import ./shot { Shot }
import ./starters { first_flick }

const near = Shot { ..perfect_shot, size: 21 }

expect review(played(first_flick, [miss])) is none
expect review(played(first_flick, [perfect_shot]))?.stars() == 3
expect review(played(first_flick, [near])) == Review { is_on_par: true, is_exact: false }

expect review(played(first_flick, [miss, perfect_shot]))
  == Review { is_on_par: false, is_exact: true }

expect review(played(first_flick, [miss, near]))?.stars() == 1

// What an entry may hold, and the stars that it stands for.
table Entry | text: Str              | stars: Stars {
  zero      | "0"                    | 0
  one       | "1"                    | 1
  two       | "2"                    | 2
  three     | "3"                    | 3
  decimal   | "2.0"                  | 2
  too_many  | "4"                    | 0
  negative  | "-1"                   | 0
  fraction  | "2.5"                  | 0
  long      | "99999999999999999999" | 0
  vast      | "1e999"                | 0
  quoted    | `"3"`                  | 0
  surrogate | `"\ud800"`             | 0
  null      | "null"                 | 0
  bool      | "true"                 | 0
  list      | "[3]"                  | 0
  object    | `{"a":3,"a":3}`        | 0
}

test "each dish has its best sound entry, whatever is round it, and keeps that through a save" (
  entries: List<(u8, Entry)>,
) {
  named = entries.map(((number, entry)) => (menu.dishes[number % 16].name, entry))
  members = named.map(((name, entry)) => "\"{name}\":{entry.text}")
  book = read(`{"best":{` + members.join(",") + "}}") else Scorebook()
  saved = read(json.encode(book)) else Scorebook()
  for dish in menu.dishes {
    best = named.filter(it => it.0 == dish.name).map(it => it.1.stars).max() else 0
    expect (book.stars_for(dish.name), saved.stars_for(dish.name)) == (best, best)
  }
}

test "an entry that's nested very deep costs no other its stars" {
  deep = "[".repeat(20_000) + "]".repeat(20_000)
  expect read(`{"best":{"Cold Snap":` + deep + `,"Bank Shot":2}}`)?.stars_for("Bank Shot") == 2
}

test "text that's no list of stars gives none" {
  text = each("", "nonsense", "3", "null", "[3]", `{"best":[3]}`, `{"best":{"Cold Snap":3`)
  expect read(text) is none
}
