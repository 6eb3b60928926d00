// What the page calls things, and what it says about them.
import ./rules/shop { Refusal, Shop }

pub type Tone = plain | good | bad

pub data Message { text: Text, tone: Tone = :plain }

pub fn tank_name(index: Int) -> Text { ["A", "B", "C", "D", "E"][index] }

// The end of a sentence such as "That would…".
pub fn harm(refusal: Refusal, shop: Shop) -> Text {
  match refusal {
    :strands(tank) => "strand the {shop.tanks[tank].resident.name} in tank {tank_name(tank)}"
    :overflows(tank) => "make tank {tank_name(tank)} overflow"
    :same_tank => "put both ends of a hose in one tank"
    :no_such_spot => "leave the hose outside the tanks"
  }
}
