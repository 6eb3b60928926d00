// What the page calls things, and what it says about them.
import ./rules/flow { Forecast }
import ./rules/hose { Spot }
import ./rules/shop { Move, Refusal, Shop }
import ./scene/tubing { HoseColor }

pub type Tone = plain | good | bad

pub data Message { text: Text, tone: Tone = :plain }

pub fn tank_name(index: Int) -> Text { ["A", "B", "C", "D", "E"][index] }

// The end of a sentence such as "That would…".
pub fn harm(refusal: Refusal, shop: Shop) -> Text {
  match refusal {
    :strands(tank) => "strand the {shop.tanks[tank].resident.name} in tank {tank_name(tank)}"
    :overflows(tank) => "make tank {tank_name(tank)} overflow"
    :same_tank => "put both ends of a hose in one tank"
    :no_such_spot => "leave the hose outside the tanks"
  }
}

pub fn spot_name(spot: Spot) -> Text { "tank {tank_name(spot.tank)}, notch {spot.notch}" }

pub fn suggest(shop: Shop, move: Move) -> Text {
  from = shop.spot(move.end)
  end = "the {HoseColor.all[move.end.hose].name} end in tank {tank_name(from.tank)}"
  if from == move.to {
    return "Hint: lift {end} and dip it in the same spot, to refill the hose."
  }

  "Hint: move {end} to {spot_name(move.to)}."
}

pub fn foretell(shop: Shop, move: Move, forecast: Forecast) -> Message {
  place = "In {spot_name(move.to)}"
  match forecast {
    :refused(refusal) => Message { text: "{place}: this would {harm(refusal, shop)}.", tone: :bad }
    :settles(next) => {
      fate = if next.hoses[move.end.hose].is_filled { "stays filled" } else { "sucks air" }
      Message { text: "{place}: {level_changes(shop, next)}, and this hose {fate}." }
    }
  }
}

fn level_changes(shop: Shop, next: Shop) -> Text {
  var changes = List<Text>()
  for index, tank in next.tanks {
    was = shop.tanks[index].cups
    if tank.cups == was { continue }
    changes.push(
      "{tank_name(index)} {if tank.cups > was { "rises" } else { "falls" }} to {tank.cups}"
    )
  }

  if changes.is_empty() { "no water runs" } else { changes.join(", ") }
}
