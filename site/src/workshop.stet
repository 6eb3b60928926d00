// The controls that edit the draft. Its hose ends are moved by hand, as they are in a game.
import icons { Icon }
import widgets/tabs
import ./drafts
import ./hand
import ./hose_buttons { HoseButtons }
import ./play
import ./rules/draft { TankPlan, max_cups, max_height, max_shelf, min_height }
import ./rules/tank { Resident, Width }
import ./scene/tubing { HoseColor }
import ./screens
import ./shelves
import ./words { tank_name }

pub type Part = tank(Size) | hoses

var chosen = Part.tank(0)

// If the chosen tank has gone, the last one takes its place.
pub live part: Part = match @chosen {
  :tank(index) => :tank(min(index, shelves.shop.tanks.size - 1))
  :hoses => :hoses
}

fn add_tank() {
  drafts.change(:add_tank)
  @chosen = :tank(shelves.shop.tanks.size - 1)
}

fn add_hose() {
  drafts.change(:add_hose)
  @chosen = :hoses
}

pub view Workbench() {
  // A tab that had the focus would take the arrow keys from a held end.
  task free_the_arrows {
    run while hand.grip is not none

    Window.focus_match("footer:has([role=tab]:focus) [role=tabpanel]", 0)
  }

  parts = List.filled_by(shelves.shop.tanks.size, index => Part.tank(index)) + [Part.hoses]

  <div class="parts">
    <tabs.Tabs
      id="parts"
      aria-label="Parts"
      items={parts}
      selected={@part}
      on.select={@chosen = value}
    >
      view label(item) {
        match item {
          :tank(index) => "{tank_name(index)}"
          :hoses => "Hoses"
        }
      }
    </tabs.Tabs>
    <button class="ghost" aria-label="Add a tank" on.click={add_tank()}>"+ Tank"</button>
    <button class="ghost" aria-label="Add a hose" on.click={add_hose()}>"+ Hose"</button>
  </div>
  <tabs.Panel id="parts" class="part">
    match @part {
      :tank(index) => <TankFields index={index}/>
      :hoses => for index in 0..shelves.shop.hoses.size { <HoseFields index={index}/> }
    }
  </tabs.Panel>
}

view TankFields(index: Size) {
  plan = drafts.draft().plan()
  tank = plan.tanks.get(index) else return

  <label>
    "Shelf"
    <select
      value={tank.shelf}
      on.change={drafts.change(:change_tank(index, TankPlan { ..tank, shelf: value }))}
    >
      for notches in 0..=max_shelf { <option value={notches}>{notches}</option> }
    </select>
  </label>
  <label>
    "Height"
    <select
      value={tank.height}
      on.change={drafts.change(:change_tank(index, TankPlan { ..tank, height: value }))}
    >
      for notches in min_height..=max_height { <option value={notches}>{notches}</option> }
    </select>
  </label>
  <label>
    "Per notch"
    <select
      value={tank.width}
      on.change={drafts.change(:change_tank(index, TankPlan { ..tank, width: value }))}
    >
      for width in Width.all {
        <option value={width.name}>{width.cups_per_notch}</option>
      }
    </select>
  </label>
  <label>
    "Cups"
    <select
      value={tank.cups}
      on.change={drafts.change(:change_tank(index, TankPlan { ..tank, cups: value }))}
    >
      for cups in 0..=max_cups { <option value={cups}>{cups}</option> }
    </select>
  </label>
  <label>
    "Resident"
    <select
      value={tank.resident}
      on.change={drafts.change(:change_tank(index, TankPlan { ..tank, resident: value }))}
    >
      for resident in Resident.all { <option value={resident.name}>{resident.name}</option> }
    </select>
  </label>
  <button
    class="ghost icon"
    aria-label="Remove tank {tank_name(index)}"
    on.click={drafts.change(:remove_tank(index))}
  >
    <Icon name={icons.trash_2}/>
  </button>
}

view HoseFields(index: Size) {
  <div class="hose-fields">
    <HoseButtons index={index}/>
    <button
      class="ghost"
      aria-label="Remove the {HoseColor.all[index].name} hose"
      on.click={drafts.change(:remove_hose(index))}
    >
      "Remove"
    </button>
  </div>
}

pub view DraftTools() {
  <button class="ghost draft-tool" on.click={drafts.copy_from(play.game.puzzle.start)}>
    "Copy the open puzzle"
  </button>
  <button class="primary draft-tool" on.click={screens.try_draft()}>"Try it"</button>
}
