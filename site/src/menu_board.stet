// The dialog in which to choose a dish, with a picture of each griddle.
import browser
import icons { Icon }
import page { Rect }
import widgets/dialog
import ./current
import ./game
import ./paint/frame
import ./paint/scene
import ./presses { Press }
import ./progress
import ./rules/banquets
import ./rules/dish { Dish }
import ./rules/griddle { Griddle }
import ./rules/menu
import ./stars { StarRow }

// The look fades a dialog in for this long.
const fade_ms = 150.0

// How long the menu has to be in view before a second press on Menu may be taken for a choice.
const glance_ms = 500.0

// The press that opened the menu, and where its button was.
pub data Opening { press: Press, button: Rect }

fn Opening.is_repeated_by(self, press: Press) -> Bool {
  match press.means {
    :pointer(spot) => spot.overlaps(@button)
    :key(key) => @press.means is :key(first) and key == first
  }
}

pub view MenuBoard(opening: Opening, on.close) {
  var in_view_since: F64? = none

  // On a slow phone the pictures take seconds, and they're only on the screen after a whole frame.
  task come_into_view {
    _ = await Window.next_frame()
    faded_in = presses.now() + fade_ms
    _ = await Window.next_frame()
    @in_view_since = max(faded_in, presses.now())
  }

  fn is_meant(press: Press) -> Bool {
    not opening.is_repeated_by(press)
      or (@in_view_since is some(since) and press.began >= since + glance_ms)
  }

  fn choose(dish: Dish, press: Press) {
    if not is_meant(press) { return }
    game.start(dish)
    on.close()
  }

  fn choose_special(press: Press) {
    if not is_meant(press) { return }
    game.start_special()
    on.close()
  }

  // The page's own handlers hear a press in a dialog end, but not begin.
  <dialog.Dialog
    class="board"
    aria-label="The menu"
    on.close={on.close()}
    on.keydown={presses.key_down(event)}
    on.pointerdown={presses.pointer_down(event)}
  >
    <header>
      <h2>"The menu"</h2>
      <button on.click={choose_special(presses.behind(event))}>
        <Icon name={icons.dices}/>"Chef's special"
      </button>
      <button class="ghost icon" aria-label="Close" on.click={on.close()}>
        <Icon name={icons.x}/>
      </button>
    </header>
    <div class="dishes">
      for dish in menu.singles key dish.name { <Card dish={dish} on.choose={choose(dish, value)}/> }
      <h3>"Banquets"</h3>
      for dish in banquets.dishes key dish.name {
        <Card dish={dish} on.choose={choose(dish, value)}/>
      }
    </div>
  </dialog.Dialog>
}

view Card(dish: Dish, on.choose: Press) {
  is_current = dish.name == current.round.dish.name

  <button
    class="plain dish"
    class.current={is_current}
    autofocus={is_current}
    on.click={on.choose(presses.behind(event))}
  >
    <canvas
      width="400"
      height="256"
      aria-hidden="true"
      on.mount={draw_thumbnail(element, dish)}
    ></canvas>
    <span class="name">{dish.name}</span>
    <StarRow stars={progress.stars_for(dish)}/>
  </button>
}

fn draw_thumbnail(canvas: HTMLCanvasElement, dish: Dish) {
  pen = canvas.get_context("2d") else return
  frame.prepare(pen)
  scene.draw_griddle(pen, Griddle(dish.pan), 0.0)
}
