// A banquet's cups, as the ticket lists them.
import ./aim
import ./current
import ./rules/pan { letter_of }

// This isn't extra/data_table, which opts out of the check on text in attributes.
pub view CupRows() {
  griddle = current.round.griddle

  <div class="cups" role="region" aria-label="The cups" tabindex="0">
    <table aria-label="The cups">
      <thead>
        <tr>
          for heading in ["Cup", "Needs", "Ideal", "Got", "Last filled by"] {
            <th scope="col">{heading}</th>
          }
        </tr>
      </thead>
      <tbody>
        for index, cup in griddle.pan.cups key index {
          <tr>
            <td><b>{letter_of(index)}</b></td>
            <td>{cup.order.label()}</td>
            <td>"{cup.order.ideal}"</td>
            <td>
              if griddle.doughs[index] is some(got) {
                <b class="got">"{got}"</b>
              } else {
                <span class="open">"open"</span>
              }
            </td>
            <td><Recall cup={index}/></td>
          </tr>
        }
      </tbody>
    </table>
  </div>
}

view Recall(cup: Int) {
  some(shot) = current.round.fillers.get(cup) else return

  if shot is some(kept) {
    dials = "{kept.size}, {kept.angle}°, {kept.power}%"
    <button
      aria-label="Set the dials for {letter_of(cup)} to {dials}"
      title="Set the size, aim and power to these"
      on.click={aim.set_shot(kept)}
    >
      {dials}
    </button>
  }
}
