// The dialog for choosing a puzzle.
import icons { Icon }
import widgets/dialog
import ./choices
import ./my_shops
import ./play
import ./rules/built { BuiltShop }
import ./rules/catalog { Choice, ShopSize, job_count }
import ./scores
import ./screens
import ./stars { StarRow }
import ./swapping { SwapDialog }

pub view Picker(on.close) {
  var daily = choices.shop_of_the_day()
  var swapping_in: BuiltShop? = none

  fn choose(choice: Choice) {
    screens.pick(choice)
    on.close()
  }

  <dialog.Dialog aria-label="Puzzles" class="picker" on.close={on.close()}>
    <h3>"Jobs"</h3>
    <div class="jobs">
      for number in 1..=job_count {
        <Tile choice={:job(number)} on.click={choose(:job(number))}/>
      }
    </div>
    <h3>"More shops"</h3>
    <Tile choice={@daily} on.click={choose(@daily)}/>
    <div class="sizes">
      for size in ShopSize.all {
        <button
          class="plain tile"
          aria-label="{size.label} random shop"
          on.click={choose(choices.random_shop(size))}
        >
          "{size.label}, at random"
          <small>"{size.recipe.tanks} tanks, {size.recipe.hoses.with_noun("hose", "hoses")}"</small>
        </button>
      }
    </div>
    <h3>"My shops"</h3>
    <button
      class="plain tile"
      aria-label="Workshop"
      on.click={
        screens.open_workshop()
        on.close()
      }
    >
      "Workshop"
      <small>"Build a shop, and send it to a friend"</small>
    </button>
    <MyShops on.choose={choose(value)} on.swap={@swapping_in = value}/>
    <footer><button on.click={on.close()}>"Close"</button></footer>
  </dialog.Dialog>
  if @swapping_in is some(shop) {
    <SwapDialog
      shop={shop}
      on.swap={
        screens.open_swapped(shop, value)
        on.close()
      }
      on.close={@swapping_in = none}
    />
  }
}

view MyShops(on.choose: Choice, on.swap: BuiltShop) {
  var shops = my_shops.list()

  fn remove(shop: Choice) {
    my_shops.remove(shop)
    @shops = my_shops.list()
  }

  <ul class="mine" aria-label="My shops" tabindex="-1">
    for shop in @shops key shop.id() {
      <li>
        <Tile choice={shop} on.click={on.choose(shop)}/>
        <button
          class="ghost swap-button"
          aria-label="Swap a fish in {shop.title()}"
          on.click={if shop is :built(built) { on.swap(built) }}
        >
          "Swap a fish"
        </button>
        <button class="ghost icon" aria-label="Remove {shop.title()}" on.click={remove(shop)}>
          <Icon name={icons.trash_2}/>
        </button>
      </li>
    }
  </ul>
}

view Tile(choice: Choice, on.click) {
  <button
    class="plain tile"
    aria-current={if choice.id() == play.choice.id() { "true" }}
    on.click={on.click()}
  >
    {choice.title()}
    <StarRow count={scores.stars_for(choice)}/>
  </button>
}
