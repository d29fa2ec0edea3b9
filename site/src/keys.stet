// The keyboard's shortcuts.
import widgets/shortcuts { Command }
import ./rules/round { Hop, Round }

pub type Order = hop(Hop) | take_back | choose_tree | diary | help

pub const diary: Command<Order> = Command { id: :diary, label: "Open your diary", keys: "d" }

pub const take_back: Command<Order> = Command {
  id: :take_back,
  label: "Take back a hop",
  keys: "u",
}

pub const everywhere: List<Command<Order>> = [
  Command { id: :choose_tree, label: "Choose a tree", keys: "t" },
  diary,
  Command { id: :help, label: "How to play", keys: "?" },
]

pub const circling: List<Command<Order>> = [
  Command { id: :hop(:circle_left), label: "Circle left", keys: "left" },
  Command { id: :hop(:circle_right), label: "Circle right", keys: "right" },
]

// A hole's number changes as the trunk turns, so it's no help in telling holes apart.
pub fn drinking(round: Round) -> List<Command<Order>> {
  var commands = List<Command<Order>>()
  for i, hole in round.holes_in_sight() {
    commands.push(Command {
      id: :hop(:to_hole(hole)),
      label: round.tree.place_of(hole),
      keys: "{i + 1}",
    })
  }

  commands
}
