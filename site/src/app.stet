import ./stage { Stage }

view Page() {
  <div class="kitchen dark">
    <header>
      <h1>"Skitter " <em>"on the"</em> " Griddle"</h1>
    </header>
    <main>
      <div class="stove"><Stage/></div>
    </main>
  </div>
}
