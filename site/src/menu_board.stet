// The dialog in which to choose a dish, with a picture of each griddle.
import browser
import icons { Icon }
import ./current
import ./game
import ./paint/frame
import ./paint/scene
import ./presses { Opening }
import ./progress
import ./rules/banquets
import ./rules/dish { Dish }
import ./rules/griddle { Griddle }
import ./rules/menu
import ./stars { StarRow }

pub view MenuBoard(opening: Opening, on.close) {
  live guard = presses.menu_guard(opening)

  // With no dish, the choice is a special.
  fn choose(choice: Dish?, click: PointerEvent) {
    if not @guard.is_choice(click) { return }
    if choice is some(dish) { game.start(dish) } else { game.start_special() }
    on.close()
  }

  <presses.Dialog class="board" aria-label="The menu" on.close={on.close()}>
    <header>
      <h2>"The menu"</h2>
      <button on.click={choose(none, event)}>
        <Icon name={icons.dices}/>"Chef's special"
      </button>
      <button class="ghost icon" aria-label="Close" on.click={on.close()}>
        <Icon name={icons.x}/>
      </button>
    </header>
    <div class="dishes">
      for dish in menu.singles key dish.name {
        <DishButton dish={dish} on.choose={choose(dish, value)}/>
      }
      <h3>"Banquets"</h3>
      for dish in banquets.dishes key dish.name {
        <DishButton dish={dish} on.choose={choose(dish, value)}/>
      }
    </div>
  </presses.Dialog>
}

view DishButton(dish: Dish, on.choose: PointerEvent) {
  is_current = dish.name == current.round.dish.name

  <button
    class="plain dish"
    class.current={is_current}
    autofocus={is_current}
    on.click={on.choose(event)}
  >
    <canvas
      width="400"
      height="256"
      aria-hidden="true"
      on.mount={draw_thumbnail(element, dish)}
    ></canvas>
    <span class="name">{dish.name}</span>
    <StarRow stars={progress.stars_for(dish)}/>
  </button>
}

fn draw_thumbnail(canvas: HTMLCanvasElement, dish: Dish) {
  pen = canvas.get_context("2d") else return
  frame.prepare(pen)
  scene.draw_thumbnail(pen, Griddle(dish.pan))
}
