// What's saved: the shift that's being worked, and the last one that was dropped.
import json { Json }
import ./matchday { MatchNumber }
import ./menu { Answer }

// A dropped shift. `inherited` is how many of its answers the shift that replaced it began with.
pub data Kept { number: MatchNumber, answers: List<Answer>, inherited: Size }
Kept is Json

// Only this file can change a Progress, and each method that drops a shift claims to keep it.
pub type Progress {
  pub readonly number: MatchNumber = 1,
  pub readonly answers: List<Answer> = [],
  pub readonly kept: Kept? = none,
}
  claim if @kept is some(kept) {
    kept.inherited <= min(@answers.size, kept.answers.size)
      and @answers[..kept.inherited] == kept.answers[..kept.inherited]
      and (kept.inherited == 0 or kept.number == @number)
  }

pub Progress is Json

pub fn Progress.new() -> Progress { Progress {} }

pub fn Progress.answered(self, answer: Answer) -> Progress {
  claim result.number == @number and result.answers == @answers + [answer] and result.kept == @kept

  // Undo takes back the answers given since a shift was dropped before it brings that back.
  claim result.undone(result.answers.size) == self

  Progress { ..self, answers: @answers + [answer] }
}

pub fn Progress.started(self, number: MatchNumber) -> Progress {
  claim result.number == number and result.answers.is_empty()
  claim if @answers.is_empty() { result.kept == @kept } else { undo_brings_back(result, self) }

  Progress { number, kept: if @answers.is_empty() { @kept } else { @keep(0) } }
}

// Goes back to a call, dropping its answer and all the later ones. Calls count from 1.
pub fn Progress.retaken(self, call: Int) -> Progress {
  require 1 <= call <= @answers.size
  claim result.number == @number and result.answers == @answers[..call - 1]
  claim undo_brings_back(result, self)

  Progress { number: @number, answers: @answers[..call - 1], kept: @keep(call - 1) }
}

fn Progress.keep(self, inherited: Size) -> Kept {
  Kept { number: @number, answers: @answers, inherited }
}

// One undo brings back the dropped shift's match and all its answers, and then none is kept.
spec fn undo_brings_back(after: Progress, dropped: Progress) -> Bool {
  undone = after.undone(after.answers.size)
  undone.number == dropped.number and undone.answers == dropped.answers and undone.kept is none
}

// `calls` is how many of the answers the kitchen has used. That's all of them, unless a save has
// more than its match has calls.
pub fn Progress.undone(self, calls: Size) -> Progress {
  require calls <= @answers.size

  // It never loses any answer but the last.
  claim every i in 0..calls - 1 {
    result.number == @number and result.answers.get(i) == @answers[i]
  }

  if @kept is some(kept) and calls <= kept.inherited {
    return Progress { number: kept.number, answers: kept.answers }
  }

  if calls == 0 { self } else { Progress { ..self, answers: @answers[..calls - 1] } }
}
