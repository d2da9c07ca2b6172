// The buttons and keys that choose a stake, and what the caption then says.
import widgets/shortcuts { Command }
import ./rules/stakes { Kind, Refusal }

// Escape chooses nothing.
pub const commands: List<Command<Kind?>> = [
  Command { id: some(:oak), label: "Oak", keys: "o" },
  Command { id: some(:town), label: "Town", keys: "t" },
  Command { id: none, label: "Cancel", keys: "escape" },
]

// What came of the last press, which the caption tells for a while.
pub type Notice = refused(Refusal) | staked | pulled_up

pub table advice(choice: Kind?, notice: Notice?, can_pull_up: Bool) -> Str {
  _           | some(:refused(reason)) | _    => reason.words
  _           | some(:staked)          | true => "Touch a flag to pull it up."
  _           | some(:pulled_up)       | _    => "You pull up the stake."
  some(:oak)  | _                      | _    => "Touch the ground to plant an oak."
  some(:town) | _                      | _    => "Touch the ground to found a town."
  none        | _                      | _    => ""
}

pub view StakeButtons(choice: Kind?, on.choose: Kind) {
  for command in commands key command.label {
    kind = command.id else continue
    <button
      aria-pressed={choice == kind}
      aria-keyshortcuts={command.keys}
      on.click={on.choose(kind)}
    >
      {command.label}
    </button>
  }
}
