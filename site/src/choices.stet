// The buttons and keys that choose a stake, and what the caption then says.
import widgets/shortcuts { Command }
import ./rules/stakes { Kind, Refusal }

// Escape chooses nothing.
pub const commands: List<Command<Kind?>> = [
  Command { id: some(:oak), label: "Oak", keys: "o" },
  Command { id: some(:town), label: "Town", keys: "t" },
  Command { id: none, label: "Cancel", keys: "escape" },
]

pub table advice(choice: Kind?, refusal: Refusal?) -> Str {
  _           | some(reason) => reason.words
  some(:oak)  | none         => "Touch the ground to plant an oak."
  some(:town) | none         => "Touch the ground to found a town."
  none        | none         => ""
}

pub view StakeButtons(choice: Kind?, on.choose: Kind) {
  for command in commands key command.label {
    kind = command.id else continue
    <button
      aria-pressed={choice == kind}
      aria-keyshortcuts={command.keys}
      on.click={on.choose(kind)}
    >
      {command.label}
    </button>
  }
}
