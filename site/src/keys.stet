// The keyboard's shortcuts.
import widgets/shortcuts { Command }
import ./rules/flowers { Flower }
import ./session

pub type Move = place(Flower) | clear | repeat | follow | send

pub const commands: List<Command<Move>> = Flower.all.map(placing) + [
  Command { id: Move.clear, label: "Clear", keys: "c" },
  Command { id: Move.repeat, label: "Same again", keys: "a" },
  Command { id: Move.follow, label: "Follow the scout", keys: "f" },
  Command { id: Move.send, label: "Send the bees", keys: "s" },
]

fn placing(flower: Flower) -> Command<Move> {
  Command { id: Move.place(flower), label: "A bee to {flower.title}", keys: "{Int(flower) + 1}" }
}

pub fn make(move: Move) {
  match move {
    :place(flower) => session.place_bee(flower)
    :clear => session.set_plan([])
    :repeat => session.repeat_last_week()
    :follow => session.follow_scout()
    :send => session.send_bees()
  }
}
