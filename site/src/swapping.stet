// The dialog that asks for a tank of a finished shop, and its new resident.
import widgets/dialog
import ./rules/built { BuiltShop }
import ./rules/swap { Swap, swapped }
import ./rules/tank { Resident }
import ./words { tank_name }

pub view SwapDialog(shop: BuiltShop, on.swap: BuiltShop, on.close) {
  var asked = Swap { tank: 0, resident: shop.attempt.start.shop.tanks[0].resident }
  var refusal: Text? = none

  fn submit() {
    if shop.attempt.start.shop.tanks[@asked.tank].resident == @asked.resident { return on.close() }
    next = swapped(shop, @asked) catch obstacle {
      @refusal = words.refused(words.why_no_swap(shop, @asked, obstacle))
      return
    }

    on.swap(next)
  }

  <dialog.Dialog aria-label="Swap a fish" class="swap" on.close={on.close()}>
    <h3>"Swap a fish in {shop.name}"</h3>
    // An Enter that's held down on the button would otherwise skip the question.
    <form
      on.submit={submit()}
      on.change={@refusal = none}
      on.keydown.enter={if event.repeat { event.prevent_default() }}
    >
      <div class="fields">
        <label>
          "Tank"
          <select autofocus value={edit @asked.tank}>
            for index, tank in shop.attempt.start.shop.tanks key index {
              <option value={index}>"{tank_name(index)}: {tank.resident.name}"</option>
            }
          </select>
        </label>
        <label>
          "New resident"
          <select value={edit @asked.resident}>
            for resident in Resident.all { <option value={resident.name}>{resident.name}</option> }
          </select>
        </label>
      </div>
      if @refusal is some(reason) { <p class="danger" role="alert">{reason}</p> }
      <footer>
        <button type="button" on.click={on.close()}>"Cancel"</button>
        <button class="primary">"Swap"</button>
      </footer>
    </form>
  </dialog.Dialog>
}
