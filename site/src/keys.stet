// The keyboard's shortcuts.
import widgets/shortcuts { Command }
import ./rules/flowers { Flower }
import ./session

pub type Move = pick(Flower) | clear | repeat | follow | send | pour | take_back

pub const commands: List<Command<Move>> = Flower.all.map(picking) + [
  Command { id: Move.clear, label: "Clear", keys: "c" },
  Command { id: Move.repeat, label: "Same again", keys: "a" },
  Command { id: Move.follow, label: "Follow the scout", keys: "f" },
  Command { id: Move.send, label: "Send the bees", keys: "s" },
  Command { id: Move.pour, label: "Pour", keys: "p" },
  Command { id: Move.take_back, label: "Take back", keys: "u" },
]

fn picking(flower: Flower) -> Command<Move> {
  Command {
    id: Move.pick(flower),
    label: "A bee to {flower.title}, or switch its jar",
    keys: "{Int(flower) + 1}",
  }
}

pub fn make(move: Move) {
  match move {
    :pick(flower) if session.is_waiting => session.switch_jar(flower)
    :pick(flower) => session.place_bee(flower)
    :clear => {
      session.skip_ahead()
      session.clear_bees()
    }
    :repeat => session.repeat_last_week()
    :follow => session.follow_scout()
    :send => session.send_bees()
    :pour => session.pour()
    :take_back => session.take_back()
  }
}
