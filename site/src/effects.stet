// What's still showing from the last thing that the player did, and its sounds.
import ./choices
import ./hand
import ./rules/playback { Playback }
import ./rules/shop { Move, Refusal, Shop }
import ./sound
import ./words { Message }

const milliseconds_per_beat = 300.0

// Something to say in place of the usual message.
pub var notice: Message? = if choices.is_link_damaged() { words.damaged_link } else { none }

// The harm that a refused move would have done, which the picture points out.
pub var alarm: Refusal? = none

// A move takes effect at once, and the picture then catches up.
pub var playback: Playback? = none

// Whatever changes the shelves begins with this, so no end is ever held over a shop that has gone.
pub fn clear() {
  hand.put_back()
  @notice = none
  @alarm = none
  @playback = none
}

pub fn announce(message: Message) {
  // A held end's forecast would hide it.
  hand.put_back()
  @notice = message
}

pub fn refuse(reason: Str) {
  announce(Message { text: words.refused(reason), tone: :bad })
  sound.refuse()
}

pub fn refuse_move(refusal: Refusal, shop: Shop) {
  refuse(words.why_no_move(refusal, shop))
  @alarm = refusal
}

pub fn play_back(before: Shop, move: Move) { @playback = Playback.of(before, move) }

task run_water {
  run while @playback is not none

  var last_frame = await Window.next_frame()
  loop {
    now = await Window.next_frame()
    advance((now - last_frame) / milliseconds_per_beat)
    last_frame = now
  }
}

fn advance(beats: F64) {
  before = @playback?.before else return
  if edit @playback is some(running) {
    is_running = running.advance(beats)
    sound_changes(before, running.before)
    if not is_running { @playback = none }
  }
}

fn sound_changes(before: Shop, after: Shop) {
  for i, tank in after.tanks {
    if tank.cups > before.tanks[i].cups { sound.drip(tank.cups) }
  }

  for i, hose in after.hoses {
    if before.hoses[i].is_filled and not hose.is_filled { sound.gurgle() }
  }
}
