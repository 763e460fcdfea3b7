// The order ticket: what the dish needs, how much water is in play, and how each flick went.
import ./aim
import ./current
import ./cup_rows { CupRows }
import ./game
import ./progress
import ./rules/banquets
import ./rules/menu
import ./rules/pan { Pan, letter_of }
import ./rules/round { Attempt }
import ./rules/shot { largest_size }
import ./stars { StarRow }

const attempts_shown = 3

pub view Ticket() {
  dish = current.round.dish

  <section class="ticket" aria-label="The order">
    <div class="heading">
      if menu.position_of(dish) is some(index) {
        <span>"{place_on_menu(index)} · Par {dish.par()}"</span>
        <StarRow stars={progress.stars_for(dish)}/>
      } else {
        <span>"Off the menu · Par {dish.par()}"</span>
      }
    </div>
    <h2>{dish.name}</h2>
    <p class="tip">{dish.tip}</p>
    if dish.pan.is_banquet() {
      <div class="rows"><CupRows/></div>
      <OpenRanges/>
    } else {
      order = dish.pan.cups[0].order
      <p class="order">
        "The flour needs "
        <b>"{order.least()} to {order.most()}"</b>
        " units, ideally "
        <b>"{order.ideal}"</b> "."
      </p>
    }
    <Gauge/>
    <Attempts/>
  </section>
}

fn place_on_menu(index: Int) -> Text {
  if index < menu.singles.size { return "Order {index + 1} of {menu.singles.size}" }
  "Banquet {index + 1 - menu.singles.size} of {banquets.dishes.size}"
}

// A phone's ticket has this one line in place of the cups' rows.
view OpenRanges() {
  griddle = current.round.griddle

  <p class="order ranges">
    for cup in griddle.open_cups() {
      <span>"{letter_of(cup)} " <b>{griddle.pan.cups[cup].order.label()}</b></span>
    }
    if griddle.is_won() { "Every cup is filled." }
  </p>
}

// What a phone's ticket has no room for. It only shows there.
pub view Stub() {
  (dish, attempts) = (current.round.dish, current.round.attempts)

  <section class="stub" aria-label="The rest of the order">
    <p class="tip">{dish.tip}</p>
    if dish.pan.is_banquet() { <CupRows/> }
    <Gauge/>
    if attempts.size > 1 {
      <ol aria-label="Earlier flicks"><AttemptRows end={attempts.size - 1}/></ol>
    }
  </section>
}

fn water_in_play() -> Int {
  round = current.round
  if game.can_flick { return aim.shot.size }
  if round.griddle.is_won() and round.attempts.last()?.ending is some(:in_cup(_, volume)) {
    return volume
  }

  round.flicked_drop()?.volume else 0
}

view Gauge() {
  (griddle, water) = (current.round.griddle, water_in_play())
  is_banquet = griddle.pan.is_banquet()

  // Each unit has a slot on the scale, and the marker sits in the middle of its own.
  most = griddle.pan.cups.map(cup => cup.order.most()).max() else panic("a pan has a cup")
  slots = max(largest_size, most + 8) + 1
  slot_width = 100.0 / F64(slots)

  <div class="gauge" class.lettered={is_banquet} role="img" aria-label="Water in the drop: {water}">
    for index, cup in griddle.pan.cups key index {
      if is_banquet and not griddle.is_open(index) { continue }
      <div
        class="wanted"
        style.left="{F64(cup.order.least()) * slot_width}%"
        style.right="{F64(slots - 1 - cup.order.most()) * slot_width}%"
      >
        if is_banquet { <b>{letter_of(index)}</b> }
      </div>
    }
    <div class="marker" style.left="{(F64(min(water, slots - 1)) + 0.5) * slot_width}%">
      "{water}"
    </div>
  </div>
}

view Attempts() {
  attempts = current.round.attempts

  <ol class="attempts" aria-label="Flicks" aria-live="polite">
    <AttemptRows end={attempts.size}/>
    if attempts.is_empty() { <li class="unplayed">"No flicks yet."</li> }
  </ol>
}

// The latest few flicks, as far as the one before `end`.
view AttemptRows(end: Int) {
  attempts = current.round.attempts

  for index in max(0, attempts.size - attempts_shown)..end {
    <li><b>"{index + 1}."</b> " {describe(attempts[index], current.round.dish.pan)}"</li>
  }
}

fn describe(attempt: Attempt, pan: Pan) -> Text {
  ending = match attempt.ending {
    :under_way => "is under way…"
    :boiled_away => "boiled away."
    :at_rest(volume) => "came to rest as {volume}."
    :in_cup(cup, volume) => {
      place = if pan.is_banquet() { " in {letter_of(cup)}" } else { "" }
      "arrived{place} as {volume}. {pan.cups[cup].order.judge(volume).cry}"
    }
  }

  "Size {attempt.shot.size} {ending}"
}
