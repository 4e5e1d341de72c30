// The keyboard.
import extra/gestures
import widgets/shortcuts { Command, Listener }
import ./controls
import ./timeline { Pace }

pub type Action = aim(step: Int) | thaw | take_back | pace(Pace) | next_brood

pub const commands: List<Command<Action>> = [
  Command { id: :aim(-1), label: "Aim at the grove to the left", keys: "[" },
  Command { id: :aim(1), label: "Aim at the grove to the right", keys: "]" },
  Command { id: :thaw, label: "Thaw that grove", keys: "t" },
  Command { id: :take_back, label: "Take back your latest thaw", keys: "u" },
  Command { id: :pace(:paused), label: "Pause", keys: "1" },
  Command { id: :pace(:seasons), label: "Watch the seasons", keys: "2" },
  Command { id: :pace(:years), label: "Watch the years", keys: "3" },
  Command { id: :pace(:centuries), label: "Watch the centuries", keys: "4" },
  Command { id: :next_brood, label: "Skip to the next brood", keys: "n" },
]

var listener = Listener()

pub fn press(event: KeyEvent) {
  if @listener.press(event, commands) is some(action) {
    // There's no redo, so a key that's held mustn't take back one winter after another.
    if not (event.repeat and action == :take_back) { run(action) }
    return
  }

  // No control has a use for these keys, so they go to the picture wherever the focus is.
  for_picture = KeyEvent { ..event, target_is_self: true }
  motion = gestures.key(for_picture, controls.viewport.width, controls.viewport.height) else return
  event.prevent_default()
  if motion.scale == 1.0 { controls.move_view(motion) } else { controls.zoom_by(motion.scale) }
}

fn run(action: Action) {
  match action {
    :aim(step) => controls.move_aim(step)
    :thaw => if controls.aimed_at is some(grove) { controls.thaw(grove) }
    :take_back => controls.take_back()
    :pace(pace) => controls.set_pace(pace)
    :next_brood => controls.skip_to_next_brood()
  }
}
