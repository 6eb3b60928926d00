// The button that ends a trial, and the dialog that asks for the shop's name.
import widgets/dialog
import ./effects
import ./hand
import ./rules/built { BuiltShop, max_name_length, name_from }
import ./rules/trial { Attempt }
import ./screens

pub view FinishButton(attempt: Attempt) {
  var is_naming = false

  fn ask_for_name() {
    if attempt.has_moved_water() {
      hand.put_back()
      @is_naming = true
    } else {
      effects.refuse("Every tank has its starting cups. Run some water first.")
    }
  }

  <button class="primary finish" on.click={ask_for_name()}>"Finish"</button>
  if @is_naming {
    <NameDialog attempt={attempt} on.close={@is_naming = false}/>
  }
}

view NameDialog(attempt: Attempt, on.close) {
  var typed = ""
  live name = name_from(@typed)

  fn finish() {
    if @name is some(name) and BuiltShop.of(name, attempt) is some(shop) { screens.finish(shop) }
  }

  <dialog.Dialog aria-label="Name your shop" on.close={on.close()}>
    // An Enter that's held down on Finish would otherwise skip the name.
    <form on.submit={finish()} on.keydown.enter={if event.repeat { event.prevent_default() }}>
      <label>
        "Name"
        <input
          autofocus
          autocomplete="off"
          placeholder="My shop"
          aria-invalid={@name is none}
          value={edit @typed}
        />
      </label>
      if @name is none {
        <p class="danger" role="alert">"A name can have up to {max_name_length} characters."</p>
      }
      <footer>
        <button type="button" on.click={on.close()}>"Cancel"</button>
        <button class="primary" disabled={@name is none}>"Open the shop"</button>
      </footer>
    </form>
  </dialog.Dialog>
}
