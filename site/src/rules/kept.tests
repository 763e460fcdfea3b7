const dials = Shot { size: 30, angle: 45, power: 20 }
const fill_a = Shot { size: 17, angle: -23, power: 70 }
const table_for_two = menu.dishes[12]

fn let_rest(edit round: Round) {
  while round.griddle.is_busy() { _ = round.tick() }
}

fn replayed(text: Str) -> Replay? {
  var replay = try read(text)
  while not replay.is_over() {
    if not replay.play_next() { return none }
  }

  replay
}

fn expect_back(round: Round, text: Str, chosen: Shot) {
  resumed = replayed(text) else panic("the round didn't come back")
  expect resumed.round.dish == round.dish and resumed.round.griddle == round.griddle
  expect (resumed.round.attempts, resumed.round.fillers) == (round.attempts, round.fillers)
  expect resumed.dials == chosen
}

// Random shots seldom fill a cup, so the chef's are among the moves.
type Move = flick(Shot) | follow_recipe | reheat | pass(ticks: u8) | wait

test "wherever play has got to, what comes back is that round with its last shot over" (
  which: u8,
  moves: [Move; 8],
  chosen: Shot,
) {
  set_time_limit(120s)
  dish = menu.dishes[Int(which) % menu.dishes.size]
  var round = Round(dish)
  for move in moves {
    match move {
      :flick(shot) => _ = round.flick(shot)
      :follow_recipe => {
        let_rest(edit round)
        _ = round.flick(dish.recipe[round.attempts.size % dish.par()])
      }
      :reheat => round = round.reheated()
      :pass(ticks) => for _ in 0..ticks { _ = round.tick() }
      :wait => let_rest(edit round)
    }
  }

  text = write(round, chosen)
  let_rest(edit round)
  expect_back(round, text, chosen)
}

test "every dish and a special come back after each flick of the recipe, and after Reheat" {
  set_time_limit(120s)
  for dish in menu.dishes + [special.invent(special.count) else panic("there's no such special")] {
    var round = Round(dish)
    for shot in dish.recipe {
      expect round.flick(shot)
      let_rest(edit round)
      expect_back(round, write(round, shot), shot)
    }

    expect round.griddle.is_won()
    round = round.reheated()
    expect_back(round, write(round, dials), dials)
  }
}

const shot_text = `{"size":17,"angle":-23,"power":70}`

fn text_of(dish: Str, flicks: Str = "", fillers: Str = "null") -> Text {
  "\{\"dish\":\"{dish}\",\"flicks\":[{flicks}],\"fillers\":[{fillers}],\"dials\":{shot_text}}"
}

test "a round is kept as its dish's name, its flicks, its cups' shots and the dials" {
  var round = Round(table_for_two)
  expect round.flick(fill_a)
  let_rest(edit round)
  expect write(round, fill_a)
    == text_of("Table for Two", flicks: shot_text, fillers: "{shot_text},null")
}

test "what makes no sense isn't read" {
  winner = `{"size":20,"angle":-16,"power":70}`
  sound = text_of("First Flick", flicks: winner)
  expect replayed(sound) is not none and replayed(text_of("Special No. 7")) is not none
  text = each(
    "",
    "nonsense",
    "null",
    "\{}",
    "[".repeat(100_000),
    `{"other":` + "[".repeat(100_000),
    sound[..sound.size - 1],
    text_of("Toad in the Hole"),
    text_of("Special No. 0"),
    text_of("Special No. -7"),
    text_of("Special No. 07"),
    text_of("Special No. 10000"),
    text_of("Special No. 99999999999999999999"),
    sound.replace(`"size":20`, `"size":99`),
    sound.replace(`"size":20`, `"size":20.5`),
    sound.replace(`"angle":-16`, `"angle":181`),
    sound.replace(`"size":17`, `"size":7`),
    text_of("First Flick", flicks: "null"),
    text_of("First Flick", flicks: "{winner},{winner}"),
    text_of("First Flick", fillers: ""),
    text_of("First Flick", fillers: "null,null"),
    text_of("First Flick", fillers: shot_text.replace("70", "0")),
  )
  expect replayed(text) is none
}
