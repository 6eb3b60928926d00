// What the page calls things, and what it says about them.
import ./rules/built { BuiltShop }
import ./rules/draft { Draft, Flaw, max_hoses, max_tanks, min_hoses, min_tanks }
import ./rules/flow { Forecast }
import ./rules/hose { Spot }
import ./rules/shop { Move, Refusal, Shop }
import ./rules/swap { Obstacle, Swap }
import ./rules/trial { Trial, move_limit }
import ./scene/tubing { HoseColor }

pub type Tone = plain | good | bad

pub data Message { text: Text, tone: Tone = :plain }

pub const damaged_link = Message {
  text: "That link was damaged, so here's another puzzle.",
  tone: :bad,
}

pub fn tank_name(index: Int) -> Text { ["A", "B", "C", "D", "E"][index] }

pub fn refused(reason: Str) -> Text { "Refused! {reason}" }

pub fn why_no_move(refusal: Refusal, shop: Shop) -> Text { "That would {harm(refusal, shop)}." }
pub fn why_no_edit(flaw: Flaw) -> Text { "That would {flaw_harm(flaw)}." }

// The end of a sentence such as "That would…".
fn harm(refusal: Refusal, shop: Shop) -> Text {
  match refusal {
    :strands(tank) => "strand the {shop.tanks[tank].resident.name} in tank {tank_name(tank)}"
    :overflows(tank) => "make tank {tank_name(tank)} overflow"
    :same_tank => "put both ends of a hose in one tank"
    :no_such_spot => "leave the hose outside the tanks"
  }
}

// The same for an edit of the draft.
fn flaw_harm(flaw: Flaw) -> Text {
  match flaw {
    :tank_count => "break the limit of {min_tanks} to {max_tanks} tanks"
    :hose_count => "break the limit of {min_hoses} to {max_hoses} hoses"
    :strands(tank, resident) => "strand the {resident.name} in tank {tank_name(tank)}"
    :spills(tank) => "spill the water in tank {tank_name(tank)}"
    :same_tank => "put both ends of a hose in one tank"
    :missing_tank(hose) => "leave an end of the {HoseColor.all[hose].name} hose with no tank"
    :over_rim(hose, tank) =>
      "leave the {HoseColor.all[hose].name} end at or above the rim of tank {tank_name(tank)}"
  }
}

pub fn spot_name(spot: Spot) -> Text { "tank {tank_name(spot.tank)}, notch {spot.notch}" }

pub fn suggest(shop: Shop, move: Move) -> Text {
  from = shop.spot(move.end)
  end = "the {HoseColor.all[move.end.hose].name} end in tank {tank_name(from.tank)}"
  if from == move.to {
    return "Hint: lift {end} and dip it in the same spot, to refill the hose."
  }

  "Hint: move {end} to {spot_name(move.to)}."
}

pub fn foretell(shop: Shop, move: Move, forecast: Forecast) -> Message {
  place = "In {spot_name(move.to)}"
  match forecast {
    :refused(refusal) => Message { text: "{place}: this would {harm(refusal, shop)}.", tone: :bad }
    :settles(next) => {
      fate = if next.hoses[move.end.hose].is_filled { "stays filled" } else { "sucks air" }
      Message { text: "{place}: {level_changes(shop, next)}, and this hose {fate}." }
    }
  }
}

pub fn foretell_edit(draft: Draft, move: Move) -> Message {
  place = "In {spot_name(move.to)}"
  _ = draft.after(:hang(move)) catch flaw {
    return Message { text: "{place}: this would {flaw_harm(flaw)}.", tone: :bad }
  }

  Message { text: "{place}: this end starts here, and no water runs." }
}

pub fn trial_tip(trial: Trial) -> Text {
  limit = move_limit(trial.now.start)
  "Make up to {limit} moves. Finish puts the marks where the water settles."
}

pub fn no_moves_left(trial: Trial) -> Text {
  "This trial allows only {move_limit(trial.now.start)} moves. Finish, or undo one."
}

pub fn finished(moves: Int, par: Int, is_saved: Bool) -> Message {
  news: Text = if par < moves {
    "You took {moves} moves, but it can be done in {par}."
  } else {
    "Your shop is open."
  }

  with_link_advice(news, is_saved)
}

pub fn swap_done(is_saved: Bool) -> Message { with_link_advice("The fish is swapped.", is_saved) }

fn with_link_advice(news: Str, is_saved: Bool) -> Message {
  if is_saved {
    return Message { text: "{news} Share copies its link.", tone: :good }
  }

  Message { text: "{news} This browser won't save it, so keep the link.", tone: :bad }
}

pub fn why_no_swap(shop: BuiltShop, swap: Swap, obstacle: Obstacle) -> Text {
  attempt = shop.attempt
  tank = attempt.start.shop.tanks[swap.tank]
  (fish, place) = (swap.resident.name, "tank {tank_name(swap.tank)}")
  least = swap.resident.cups_needed(tank.width)
  need = "The {fish} would need {least.with_noun("cup", "cups")}"
  match obstacle {
    :shallow_start => "{need}, and {place} starts with {tank.cups}."
    :shallow_mark => "{need}, and {place}'s mark is {attempt.shop.tanks[swap.tank].cups}."
    :no_way => "Every way to the marks within {move_limit(attempt.start)} moves would strand the {fish} in {place}."
  }
}

fn level_changes(shop: Shop, next: Shop) -> Text {
  var changes = List<Text>()
  for index, tank in next.tanks {
    was = shop.tanks[index].cups
    if tank.cups == was { continue }
    changes.push(
      "{tank_name(index)} {if tank.cups > was { "rises" } else { "falls" }} to {tank.cups}"
    )
  }

  if changes.is_empty() { "no water runs" } else { changes.join(", ") }
}
