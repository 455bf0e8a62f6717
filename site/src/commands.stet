// The keyboard's shortcuts.
import widgets/shortcuts { Command, Keys }
import ./rules/menu { Answer }

pub type Shortcut = answer(Answer) | take_advice | undo | help

pub table key_for(answer: Answer) -> Keys {
  :full => "f"
  :half => "h"
  :wait => "w"
}

pub const commands: List<Command<Shortcut>> = [
  Command { id: :answer(:full), label: "Cook a full tray", keys: key_for(:full) },
  Command { id: :answer(:half), label: "Cook half a tray", keys: key_for(:half) },
  Command { id: :answer(:wait), label: "Wait", keys: key_for(:wait) },
  Command { id: :take_advice, label: "Take the advice", keys: "a" },
  Command { id: :undo, label: "Undo", keys: "u" },
  Command { id: :help, label: "How to play", keys: "?" },
]
