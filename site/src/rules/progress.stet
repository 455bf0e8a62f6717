// The shift that's being worked, and the one that's kept for Undo, which is the last to have been
// dropped with a new answer in it.
import json { Json }
import ./matchday { MatchNumber }
import ./menu { Answer, Menu, standard_menu }

part save_format

// A dropped shift. `inherited` is how many of its answers the shift that replaced it began with.
pub data Kept {
  number: MatchNumber,
  menu: Menu = standard_menu,
  answers: List<Answer>,
  inherited: Size,
}

// Only this module can change a Progress, and each method that drops a shift claims that Undo
// brings it back. `has_lost_answers` is only about old saves, which are in save_format.stet.
pub type Progress {
  pub readonly number: MatchNumber = 1,
  pub readonly menu: Menu = standard_menu,
  pub readonly answers: List<Answer> = [],
  pub readonly kept: Kept? = none,
  pub readonly has_lost_answers: Bool = false,
}
  claim if @kept is some(kept) {
    kept.inherited <= min(@answers.size, kept.answers.size)
      and @answers[..kept.inherited] == kept.answers[..kept.inherited]
      and (kept.inherited == 0 or (kept.number == @number and kept.menu == @menu))
  }

pub fn Progress.new() -> Progress { Progress {} }

// Whether the shift is at this match, in this kitchen.
spec fn Progress.plays(self, number: MatchNumber, menu: Menu) -> Bool {
  @number == number and @menu == menu
}

pub fn Progress.answered(self, answer: Answer) -> Progress {
  claim result.plays(@number, @menu)
    and result.answers == @answers + [answer]
    and result.kept == @kept

  // Undo takes back the answers given since a shift was dropped before it brings that back.
  claim result.undone(result.answers.size) == self

  Progress { ..self, answers: @answers + [answer] }
}

pub fn Progress.started(self, number: MatchNumber, menu: Menu) -> Progress {
  claim result.plays(number, menu) and result.answers.is_empty()
  claim if @answers.is_empty() { result.kept == @kept } else { undo_brings_back(result, self) }

  Progress { ..self, number, menu, answers: [], kept: @kept_after_drop(0) }
}

// Starts this match in this kitchen, unless the shift already has both.
pub fn Progress.started_or_carried_on(self, number: MatchNumber, menu: Menu) -> Progress {
  claim result.plays(number, menu)
  claim if @plays(number, menu) { result == self } else { result.answers.is_empty() }
  claim if @answers.is_empty() {
    result.kept == @kept
  } else {
    @plays(number, menu) or undo_brings_back(result, self)
  }

  if (@number, @menu) == (number, menu) { self } else { @started(number, menu) }
}

// Goes back to a call, dropping its answer and all the later ones. Calls count from 1.
pub fn Progress.retaken(self, call: Int) -> Progress {
  require 1 <= call <= @answers.size
  claim result.plays(@number, @menu) and result.answers == @answers[..call - 1]
  claim undo_brings_back(result, self)

  Progress { ..self, answers: @answers[..call - 1], kept: @kept_after_drop(call - 1) }
}

// What's kept once this shift is dropped, for one that begins with `inherited` of its answers.
fn Progress.kept_after_drop(self, inherited: Size) -> Kept? {
  if @has_new_answer() {
    Kept { number: @number, menu: @menu, answers: @answers, inherited }
  } else {
    @kept.map(kept => Kept { ..kept, inherited })
  }
}

// Without one, a shift is either empty or a retake that's only the start of the kept shift.
fn Progress.has_new_answer(self) -> Bool { @answers.size > (@kept?.inherited else 0) }

// The answers that dropping this shift mustn't lose: its own, or more if one undo would bring more
// back. It goes by Undo, and not by `has_new_answer`, so that a slip there can't excuse itself.
spec fn Progress.answers_at_stake(self) -> List<Answer> {
  undone = @undone(@answers.size)
  if undone.answers.size > @answers.size { undone.answers } else { @answers }
}

// One undo brings back the dropped shift's match, its kitchen and all that was at stake, which
// begins with its own answers. None is kept after that.
spec fn undo_brings_back(after: Progress, dropped: Progress) -> Bool {
  undone = after.undone(after.answers.size)
  undone.plays(dropped.number, dropped.menu)
    and undone.answers == dropped.answers_at_stake()
    and undone.answers[..dropped.answers.size] == dropped.answers
    and undone.kept is none
}

// `calls` is how many of the answers the kitchen has used. That's all of them, unless a save has
// more than its match has calls.
pub fn Progress.undone(self, calls: Size) -> Progress {
  require calls <= @answers.size

  // It never loses any answer but the last.
  claim every i in 0..calls - 1 {
    result.plays(@number, @menu) and result.answers.get(i) == @answers[i]
  }

  // The result is a start of this shift or the whole of the kept one, in the kitchen that it had.
  claim (result.plays(@number, @menu)
      and result.answers.size <= @answers.size
      and result.answers == @answers[..result.answers.size])
    or (@kept is some(kept)
      and result.plays(kept.number, kept.menu)
      and result.answers == kept.answers)

  if @kept is some(kept) and calls <= kept.inherited {
    return Progress {
      ..self,
      number: kept.number,
      menu: kept.menu,
      answers: kept.answers,
      kept: none,
    }
  }

  if calls == 0 { self } else { Progress { ..self, answers: @answers[..calls - 1] } }
}
