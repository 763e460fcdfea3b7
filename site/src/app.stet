import icons { Icon }
import ./controls { Controls }
import ./help { Help }
import ./keys
import ./stage { Stage }
import ./ticket { Ticket }

var is_help_open = false

view Page() {
  <div class="kitchen dark" on.keydown={keys.press(event)}>
    <header>
      <h1>"Skitter " <em>"on the"</em> " Griddle"</h1>
      <button
        class="ghost icon"
        aria-label="How to play"
        title="How to play"
        on.click={@is_help_open = true}
      >
        <Icon name={icons.circle_question_mark}/>
      </button>
    </header>
    <main>
      <Stage/>
      <aside><Ticket/><Controls/></aside>
    </main>
    if @is_help_open { <Help on.close={@is_help_open = false}/> }
  </div>
}
