import icons { Icon }
import page
import ./aim
import ./chef { Chef }
import ./comeback
import ./controls { Controls, Reheat }
import ./current
import ./game
import ./help { Help }
import ./menu_board { MenuBoard }
import ./presses { Opening }
import ./progress
import ./rules/round { Round }
import ./saves
import ./stage { Stage }
import ./star_card { StarCard }
import ./ticket { Stub, Ticket }

// Only the clock ticks the round, only Reheat or the choice of a dish starts it afresh, and only
// the page's opening brings back a kept one. These cover every handler and task, including any
// that's added later.
claim never uses current.tick except [game.play]
claim never uses current.reheat except [game.reheat]
claim never uses game.reheat except [Reheat, StarCard, presses.make_move]
claim never uses current.start except [game.start]
claim never uses game.start except [MenuBoard, StarCard]
claim never uses current.resume except [comeback.resume]

// Nor is there another way to tick a round or make one.
claim never uses Round.tick except [current.tick, comeback.play_again]

claim never uses Round.new except [
  comeback.play_again,
  current.first_round,
  current.start,
  current.reheat,
]

// A flick comes from a press or a pull, and each of those asks when it began.
claim never uses current.flick except [game.flick]
claim never uses game.flick except [presses.flick_or_hurry, presses.on_griddle_up]
claim never uses aim.start_pull except [presses.on_griddle_down]

// Only playing replaces the round that's kept, and only a record of stars or their backup changes
// the scorebook. Anything else that comes to be saved needs a backup too.
claim never uses Storage.set except [
  saves.keep_round,
  saves.toggle_mute,
  saves.recover_mute,
  saves.back_up,
  saves.record_stars,
  saves.merge_stars,
]

claim never uses saves.keep_round except [aim.choose, game.note_move]
claim never uses game.note_move except [game.start, game.flick, game.hurry, game.reheat]

var is_help_open = false
var menu: Opening? = none

fn open_menu(click: PointerEvent) {
  button = page.rect("#menu") else panic("Menu is always on the page")
  @menu = Opening(click, button)
}

fn close_dialog() {
  @is_help_open = false
  @menu = none
  presses.end_tabbing()
}

view Page() {
  <presses.Area class="kitchen dark">
    <header>
      <h1>"Skitter " <em>"on the"</em> " Griddle"</h1>
      <span class="tally" title="Stars earned">
        <Icon name={icons.star}/>"{progress.stars_earned} / {progress.stars_on_offer}"
      </span>
      <button id="menu" on.click={open_menu(event)}><Icon name={icons.utensils}/>"Menu"</button>
      <button
        class="ghost icon"
        aria-label="Mute"
        title="Mute"
        aria-pressed={saves.is_muted}
        on.click={saves.toggle_mute()}
      >
        <Icon name={if saves.is_muted { icons.volume_x } else { icons.volume_2 }}/>
      </button>
      <button
        class="ghost icon"
        aria-label="How to play"
        title="How to play"
        on.click={@is_help_open = true}
      >
        <Icon name={icons.circle_question_mark}/>
      </button>
    </header>
    <main>
      <Stage is_behind_dialog={@menu is not none or @is_help_open}/>
      <aside><Ticket/><Controls/><Stub/><Chef/></aside>
    </main>
    if @menu is some(opening) { <MenuBoard opening={opening} on.close={close_dialog()}/> }
    if @is_help_open { <Help on.close={close_dialog()}/> }
  </presses.Area>
}
