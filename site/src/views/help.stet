// The dialog that explains the builder, and what its visitor will and won't do.
import widgets/dialog

pub view Help(on.close) {
  <dialog.Dialog aria-label="How it works" on.close={on.close()}>
    <div class="stack">
      <h2>"How it works"</h2>
      <p>
        "You lay out the corridors and choose what each sign names. The builder gives each line the arrow of its easiest route, as seen by whoever faces the sign. To send people another way, choose a corridor under “Points along”."
      </p>
      <p>"It then sends a visitor from every entrance to every destination. That visitor:"</p>
      <ul>
        <li>"reads only the sign that faces them"</li>
        <li>"looks for their destination, then for its zone, then for an elevator to its level"</li>
        <li>
          "may pick any such elevator, and keeps to it on later signs that list it. Every pick has to arrive"
        </li>
        <li>"carries on without a sign if there's just one way on, and never guesses"</li>
        <li>"goes a second time step-free, and ignores any line that has the stairs symbol"</li>
      </ul>
      <p>
        "“Shorten the panels” swaps names for zones and elevators on panels that are over the hospital's limit, and strands nobody. It leaves alone a block that's marked “Keep”, has a chosen corridor, or is followed by no trail."
      </p>
      <p>
        "On the map, a green triangle is an entrance, and a bar is a sign that faces the way it points. Dotted corridors are on other levels."
      </p>
      <p>"Your plan is kept in this browser alone. Save it to a file to share it or back it up."</p>
      <footer><button class="primary" on.click={on.close()}>"Got it"</button></footer>
    </div>
  </dialog.Dialog>
}
