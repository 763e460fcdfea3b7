// The card that's laid on the griddle once every cup has dough.
import icons { Icon }
import notices { Notices }
import ./current
import ./game
import ./rules/menu
import ./rules/score { Review }
import ./stars { StarRow }

pub view StarCard(review: Review) {
  var is_shown = false

  // The dough gets a moment to itself, and a late press of Space doesn't land on a button.
  task appear {
    await sleep(800ms)
    @is_shown = true

    // A phone may have been scrolled down to the sliders, with the card's top out of view.
    await next_draw()
    Window.scroll_into_view("star-card")
  }

  if @is_shown {
    dish = current.round.dish
    (dough, ideal) = if dish.pan.is_banquet() {
      ("Fill every cup", "Give every cup its ideal")
    } else {
      ("Make dough", "Arrive with exactly {dish.pan.cups[0].order.ideal}")
    }

    <section id="star-card" class="star-card" aria-label="Your stars">
      <div class="award"><StarRow stars={review.stars()}/></div>
      <h2>{headline(review)}</h2>
      <ul>
        <Goal is_met={true}>{dough}</Goal>
        <Goal is_met={review.is_on_par}>"Take no more than {dish.par().with_noun("flick")}"</Goal>
        <Goal is_met={review.is_exact}>{ideal}</Goal>
      </ul>
      <div class="row">
        <button on.click={game.reheat()}>"Cook it again"</button>
        if menu.dish_after(dish) is some(next) {
          <button class="primary" autofocus on.click={game.start(next)}>"Next dish"</button>
        } else {
          <button class="primary" autofocus on.click={game.start_special()}>"Try a special"</button>
        }
      </div>
      // Left to itself, the notice that the stars couldn't be saved would lie over the buttons.
      <Notices status class="notices"/>
    </section>
  }
}

fn headline(review: Review) -> Text {
  match review.stars() {
    3 => "Perfect dough!"
    2 => "Lovely dough!"
    else => "That's dough!"
  }
}

view Goal(is_met: Bool, children: view()) {
  <li class.met={is_met}>
    <Icon name={if is_met { icons.check } else { icons.x }}/>
    <span class="sr-only">
      if is_met { "Met: " } else { "Missed: " }
    </span>
    children()
  </li>
}
