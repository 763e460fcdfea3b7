import ./banquets { table_for_two }
import ./samples { fill_a, flick_to_rest, kept_text, let_rest, odd_dials, perfect_shot, played }

fn replayed(text: Str) -> Replay? {
  var replay = try read(text)
  while not replay.is_over() {
    if not replay.play_next() { return none }
  }

  replay
}

fn expect_back(round: Round, text: Str, chosen: Shot) {
  resumed = replayed(text) else panic("the round didn't come back")
  expect resumed.round.dish == round.dish and resumed.round.griddle == round.griddle
  expect (resumed.round.attempts, resumed.round.fillers) == (round.attempts, round.fillers)
  expect resumed.dials == chosen
}

// Random shots seldom fill a cup, so the chef's are among the moves.
type Move = flick(Shot) | follow_recipe | reheat | pass(ticks: u8) | wait

test "wherever play has got to, what comes back is that round with its last shot over" (
  which: u8,
  moves: [Move; 8],
  chosen: Shot,
) {
  set_time_limit(120s)
  dish = menu.dishes[Int(which) % menu.dishes.size]
  var round = Round(dish)
  for move in moves {
    match move {
      :flick(shot) => _ = round.flick(shot)
      :follow_recipe => {
        let_rest(edit round)
        _ = round.flick(dish.recipe[round.attempts.size % dish.par()])
      }
      :reheat => round = round.reheated()
      :pass(ticks) => for _ in 0..ticks { _ = round.tick() }
      :wait => let_rest(edit round)
    }
  }

  text = write(round, chosen)
  let_rest(edit round)
  expect_back(round, text, chosen)
}

test "every dish and a special come back after each flick of the recipe, and after Reheat" {
  set_time_limit(120s)
  for dish in menu.dishes + [special.invent(special.count) else panic("there's no such special")] {
    var round = Round(dish)
    for shot in dish.recipe {
      flick_to_rest(edit round, shot)
      expect_back(round, write(round, shot), shot)
    }

    expect round.griddle.is_won()
    round = round.reheated()
    expect_back(round, write(round, odd_dials), odd_dials)
  }
}

test "a round is kept as its dish's name, its flicks, its cups' shots and the dials" {
  text = `{"dish":"Table for Two","flicks":[{"size":17,"angle":-23,"power":70}],`
    + `"fillers":[{"size":17,"angle":-23,"power":70},null],`
    + `"dials":{"size":30,"angle":45,"power":20}}`
  expect write(played(table_for_two, [fill_a]), odd_dials) == text
  expect kept_text("Table for Two", flicks: [fill_a], fillers: [fill_a, none]) == text
}

test "what makes no sense isn't read" {
  sound = kept_text("First Flick", flicks: [perfect_shot])
  expect replayed(sound) is not none and replayed(kept_text("Special No. 7")) is not none
  text = each(
    "",
    "nonsense",
    "null",
    "\{}",
    "[".repeat(100_000),
    `{"other":` + "[".repeat(100_000),
    sound[..sound.size - 1],
    kept_text("Toad in the Hole"),
    kept_text("Special No. 0"),
    kept_text("Special No. -7"),
    kept_text("Special No. 07"),
    kept_text("Special No. 10000"),
    kept_text("Special No. 99999999999999999999"),
    sound.replace(`"size":20`, `"size":99`),
    sound.replace(`"size":20`, `"size":20.5`),
    sound.replace(`"angle":-16`, `"angle":181`),
    sound.replace(`"size":30`, `"size":7`),
    kept_text("First Flick").replace(`"flicks":[]`, `"flicks":[null]`),
    kept_text("First Flick", flicks: [perfect_shot, perfect_shot]),
    kept_text("First Flick", fillers: []),
    kept_text("First Flick", fillers: [none, none]),
    kept_text("First Flick", fillers: [fill_a]).replace(`"power":70`, `"power":0`),
  )
  expect replayed(text) is none
}
