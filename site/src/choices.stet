// Which puzzle to open, when the player hasn't named one.
import locale
import router
import ./rules/catalog { Choice, ShopSize, max_seed }
import ./scores

// What a visit begins with.
pub fn opening() -> Choice {
  linked = Choice.from_code(router.query("puzzle") else "")
  linked else scores.first_unsolved_job() else shop_of_the_day()
}

pub fn is_link_damaged() -> Bool {
  router.query("puzzle") is some(code) and Choice.from_code(code) is none
}

pub fn shop_of_the_day() -> Choice {
  :daily(locale.local_date(Clock.now()) else panic("the clock has no date"))
}

pub fn random_shop(size: ShopSize) -> Choice { :random(size, Random.below(max_seed + 1)) }

pub fn after(solved: Choice) -> Choice {
  match solved {
    :job(_) => solved.next_job() else random_shop(:large)
    :daily(_) | :built(_) => random_shop(:medium)
    :random(size, _) => random_shop(size)
  }
}
