// A hose, shown as a short length of itself with a button at each end.
import ./gestures
import ./hand
import ./rules/hose { Spot }
import ./rules/shop { End }
import ./scene/tubing { HoseColor }
import ./shelves
import ./words

pub view HoseButtons(index: Size) {
  hose = shelves.shown.hoses.get(index) else return
  color = HoseColor.all[index]

  <div class="hose" role="group" aria-label="{color.label} hose" style.color={color.paint}>
    <EndButton end={End { hose: index, side: :first }} spot={hose.first}/>
    <small class.filled={hose.is_filled}>
      if hose.is_filled { "filled" } else { "dry" }
    </small>
    <EndButton end={End { hose: index, side: :second }} spot={hose.second}/>
  </div>
}

view EndButton(end: End, spot: Spot) {
  live is_held = hand.grip?.end == end

  <button
    class="plain"
    aria-label="{HoseColor.all[end.hose].label} end in {words.spot_name(spot)}"
    aria-pressed={@is_held}
    disabled={shelves.is_solved}
    on.click={if @is_held { hand.put_back() } else { gestures.pick_up(end) }}
  >
    "{words.tank_name(spot.tank)}{spot.notch}"
  </button>
}
