// Plays the page as a person would, by pointing at places on its canvas.
import test_tabs { BrowserTab, TestColor, becomes_true, css, open_blank_tab, open_tab, wait }
import ./rules/catalog { Choice }
import ./rules/draft { Draft }
import ./rules/hose { Spot }
import ./rules/shop { Shop }
import ./rules/tank { Notches }
import ./scene/layout { Layout, Point }

// A tank and a notch.
pub type Place = (Size, Notches)

// Measuring the canvas takes Chromium, so a player who only reads and clicks has no layout.
pub data Player { tab: BrowserTab, layout: Layout? = none }

pub fn open_address(address: Str, browser: Str = "tab") -> Player {
  Player { tab: open_tab(address, browser: browser) }
}

// This player can point at the canvas too.
pub fn open_puzzle(code: Str, width: Int = 1000, height: Int = 700) -> Player {
  tab = open_blank_tab()
  tab.resize(width, height)
  tab.visit("/?puzzle={code}")
  player_of(tab, code)
}

pub fn Player.reload(self) {
  @tab.reload()
  wait(300ms)
}

// Changes to a job by way of Puzzles.
pub fn Player.pick_job(edit self, number: Int) {
  @tab.click("Puzzles")
  @tab.click(css(".jobs .tile:nth-child({number})"))
  self = player_of(@tab, "job-{number}")
}

pub fn Player.open_workshop(self) {
  @tab.click("Puzzles")
  @tab.click("Workshop")
}

// Starts a trial of the draft, which has to be this shop.
pub fn Player.try_it(edit self, draft: Draft) {
  @tab.click("Try it")
  @look_at(draft.shop)
}

pub fn Player.finish_as(self, name: Str) {
  @tab.click("Finish")
  @tab.type("Name", name)
  @tab.click("Open the shop")
}

// The stars that Puzzles shows for jobs 1 to 6.
pub fn Player.job_stars(self) -> List<Int> {
  @tab.click("Puzzles")
  stars = List.filled_by(6, i => @tab.count(css(".jobs .tile:nth-child({i + 1}) .earned")))
  @tab.click("Close")
  stars
}

// Each name under My shops and its stars, as in "Quick 3".
pub fn Player.my_shops(self) -> List<Text> {
  @tab.click("Puzzles")
  names = @tab.texts(css(".mine .tile"))
  shops = List.filled_by(
    names.size,
    i => "{names[i]} {@tab.count(css(".mine li:nth-child({i + 1}) .earned"))}",
  )
  @tab.click("Close")
  shops
}

pub fn Player.pick_my_shop(self, name: Str) {
  @tab.click("Puzzles")
  @tab.click(css(".mine .tile", text: name))
}

// Puzzles has to be open.
pub fn Player.ask_to_swap(self, name: Str, tank: Size, resident: Str) {
  @tab.click("Swap a fish in {name}")
  @tab.type("Tank", "{tank}")
  @tab.type("New resident", resident)
}

pub fn Player.swap(self, name: Str, tank: Size, resident: Str) {
  @tab.click("Puzzles")
  @ask_to_swap(name, tank, resident)
  @tab.click("Swap")
}

// Presses each key in turn, as in "e up enter".
pub fn Player.press(self, keys: Str) {
  for key in keys.words() { @tab.press(key) }
}

pub fn tab_to(tab: BrowserTab, control: Str) {
  for _ in 0..30 {
    if tab.is_focused(control) { return }
    tab.press("tab")
  }

  panic("Tab doesn't reach {control}")
}

pub fn press_button(tab: BrowserTab, button: Str) {
  tab_to(tab, button)
  tab.press("enter")
}

// Finds the tanks again, after the shop or the room for it has changed.
pub fn Player.look_at(edit self, shop: Shop) { self = player_for(@tab, shop) }

fn player_of(tab: BrowserTab, code: Str) -> Player {
  choice = Choice.from_code(code) else panic("no such puzzle")
  player_for(tab, choice.puzzle().start)
}

fn player_for(tab: BrowserTab, shop: Shop) -> Player {
  tab.set_frame_rate(10)
  wait(300ms)
  box = tab.bounding_box(css("canvas"))
  Player { tab, layout: Layout(shop, box.width.round(), box.height.round()) }
}

fn Player.measured(self) -> Layout { @layout else panic("the canvas hasn't been measured") }

pub fn Player.mouth(self, hose: Int, place: Place) -> Point {
  @measured().mouth(hose, Spot { tank: place.0, notch: place.1 })
}

pub fn Player.point(self, place: Place, hose: Int = 0) {
  at = @mouth(hose, place)
  @tab.point_at(css("canvas"), at.x, at.y)
}

// Drags an end, and goes on holding it.
pub fn Player.hold(self, from: Place, to: Place, hose: Int = 0) {
  @point(from, hose: hose)
  @tab.pointer_down()
  @point(to, hose: hose)
}

// Makes a whole move, and waits for the shop to settle.
pub fn Player.drag(self, from: Place, to: Place, hose: Int = 0) {
  @hold(from, to, hose: hose)
  @tab.pointer_up()
  @settle()
}

pub fn Player.settle(self) {
  expect becomes_true(10s, () => @message() != "The water is running…")
  wait(200ms)
}

pub fn Player.touch(self, place: Place, finger: Int = 1) {
  at = @mouth(0, place)
  @tab.finger_down(css("canvas"), at.x, at.y, finger: finger)
}

pub fn Player.slide(self, place: Place, finger: Int = 1) {
  at = @mouth(0, place)
  @tab.finger_move(css("canvas"), at.x, at.y, finger: finger)
}

fn Player.only_text(self, selector: Str) -> Text {
  [text] = @tab.texts(css(selector)) else panic("there should be just one {selector}")
  text
}

pub fn Player.cups(self) -> List<Text> { @tab.texts(css(".cups")) }
pub fn Player.hoses(self) -> List<Text> { @tab.texts(css(".hose")) }
pub fn Player.message(self) -> Text { @only_text(".message") }
pub fn Player.title(self) -> Text { @only_text("h2") }
pub fn Player.par(self) -> Text { @only_text(".par dd") }
pub fn Player.moves(self) -> Text { @only_text(".moves dd") }
pub fn Player.is_holding(self) -> Bool { @tab.is_visible(css("canvas.holding")) }
pub fn Player.win_card(self) -> List<Text> { @tab.texts(css(".win div")) }
pub fn Player.stars_won(self) -> Int { @tab.count(css(".win .earned")) }

// Each tank's cups and the count, as in "2, 8, 8, Moves 1".
pub fn Player.standing(self) -> Text {
  "{@cups().map(label => "{label.cut(' ').0}").join(", ")}, Moves {@moves()}"
}

// The canvas's color at some height in a tank, and some share of the way across it.
pub fn Player.color_in(self, tank: Int, notches: F64, across: F64) -> TestColor {
  rect = @measured().tanks[tank]
  @tab.color_at(css("canvas"), rect.left + rect.width * across, @measured().y_at(tank, notches))
}
