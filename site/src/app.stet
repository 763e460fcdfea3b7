import ./controls { Controls }
import ./stage { Stage }
import ./ticket { Ticket }

view Page() {
  <div class="kitchen dark">
    <header>
      <h1>"Skitter " <em>"on the"</em> " Griddle"</h1>
    </header>
    <main>
      <div class="stove"><Stage/></div>
      <aside><Ticket/><Controls/></aside>
    </main>
  </div>
}
