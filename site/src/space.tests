// Space, against a model of the rule for it in README.md.
import random
import test_tabs { BrowserTab, css, role, wait }
import ./helpers { flicks_in, open_game, tab_to }

with test_tabs

table Button | label: Str {
  menu       | "Menu"
  mute       | "Mute"
  help       | "How to play"
  flick      | "Flick"
  reheat     | "Reheat"
  chef       | "Ask the chef"
}

type AimingKey = left | right | up | down | w | s
type Interlude = nothing | aim(AimingKey) | enter | r | escape | click_griddle | click_title
type Press = once | held | shifted

// The player comes to a button, does one more thing, and presses Space.
data Turn { button: Button, is_by_tab: Bool, interlude: Interlude, press: Press, exit: Exit }

// How any dialog that opens is closed.
type Exit = escape | click | space

// All that a button or a flick changes.
data Seen {
  flicks: Int = 0,
  is_muted: Bool = false,
  has_advice: Bool = false,
  dialog: Text? = none,
}

fn look(tab: BrowserTab) -> Seen {
  Seen {
    flicks: flicks_in(tab),
    is_muted: tab.attribute("Mute", "aria-pressed") == "true",
    has_advice: tab.is_visible(css(".chef p")),
    dialog: if tab.is_visible(role(:dialog)) { tab.name_of(role(:dialog)) } else { none },
  }
}

data Model { seen: Seen = Seen {}, is_space_for_button: Bool = false }

// Expects that this button's job has just been done and no other, and gets ready for the next step.
fn Model.expect_job(edit self, tab: BrowserTab, button: Button, exit: Exit) {
  match button {
    :menu => @seen.dialog = "The menu"
    :help => @seen.dialog = "How to play"
    :mute => @seen.is_muted = not @seen.is_muted
    :chef => @seen.has_advice = not @seen.has_advice
    :flick => @seen.flicks += 1
    :reheat => @seen.flicks = 0
  }

  expect look(tab) == @seen
  if button == :flick { expect_space_to_hurry(tab) }
  if @seen.dialog is not none {
    close_dialog(tab, if button == :menu { "Close" } else { "Back to the griddle" }, exit)
    @seen.dialog = none
    @is_space_for_button = false
  }
}

// Left to itself, the opening shot takes longer than this.
fn expect_space_to_hurry(tab: BrowserTab) {
  tab.press("space")
  wait(1s)
  expect not tab.is_visible("Hurry")
}

fn close_dialog(tab: BrowserTab, closer: Str, exit: Exit) {
  match exit {
    :escape => tab.press("escape")
    :click => tab.click(closer)
    :space => {
      tab_to(tab, closer)
      tab.press("space")
    }
  }
}

fn Model.come_to_button(edit self, tab: BrowserTab, turn: Turn) {
  @is_space_for_button = turn.is_by_tab
  if turn.is_by_tab { return tab_to(tab, turn.button.label) }
  tab.click(turn.button.label)
  @expect_job(tab, turn.button, turn.exit)
}

fn Model.play_interlude(edit self, tab: BrowserTab, turn: Turn) {
  if turn.interlude is :aim(_) | :click_griddle | :click_title { @is_space_for_button = false }
  match turn.interlude {
    :nothing => {}
    :aim(key) => tab.press(key.name)
    :escape => tab.press("escape")
    :click_griddle => tab.click(css("canvas"))
    :click_title => tab.click(css("h1"))
    :enter => {
      tab.press("enter")
      @expect_job(tab, turn.button, turn.exit)
    }
    :r => {
      tab.press("r")
      @expect_job(tab, :reheat, turn.exit)
    }
  }
}

fn Model.press_space(edit self, tab: BrowserTab, turn: Turn) {
  match turn.press {
    :once => tab.press("space")
    :shifted => tab.press("shift+space")
    :held => {
      tab.key_down("space")
      tab.key_repeat("space")
      tab.key_up("space")
    }
  }

  if @is_space_for_button {
    @expect_job(tab, turn.button, turn.exit)
  } else if turn.press != :shifted {
    @expect_job(tab, :flick, turn.exit)
  }
}

const interludes: List<Interlude> = AimingKey.all.map(key => Interlude.aim(key))
  + [Interlude.nothing, :enter, :r, :escape, :click_griddle, :click_title]

// A turn takes most of a second, so this tries every button, way to it and interlude once, and
// draws the rest.
test "Space does one thing, and it's a flick unless Tab has just led to a button" {
  set_time_limit(120s)
  (button, is_by_tab) = (Button.all[each(0..6)], each(false, true))
  var rng = random.new(2 * Int(button) + if is_by_tab { 1 } else { 0 })
  tab = open_game()
  tab.resize(700, 620)
  var model = Model {}
  for interlude in interludes {
    (press, exit) = (Press.all[rng.below(3)], Exit.all[rng.below(3)])
    turn = Turn { button, is_by_tab, interlude, press, exit }
    model.come_to_button(tab, turn)
    model.play_interlude(tab, turn)
    model.press_space(tab, turn)
    expect look(tab) == model.seen
  }
}
