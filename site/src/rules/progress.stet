// What's saved: the shift that's being worked, and the last one that was dropped.
import json { Json }
import ./matchday { MatchNumber }
import ./menu { Answer, Menu, standard_menu }

part save_format

// A dropped shift. `inherited` is how many of its answers the shift that replaced it began with.
pub data Kept {
  number: MatchNumber,
  menu: Menu = standard_menu,
  answers: List<Answer>,
  inherited: Size,
}

// Only this module can change a Progress, and each method that drops a shift claims that Undo
// brings it back. `has_lost_answers` is only about old saves, which are in save_format.stet.
pub type Progress {
  pub readonly number: MatchNumber = 1,
  pub readonly menu: Menu = standard_menu,
  pub readonly answers: List<Answer> = [],
  pub readonly kept: Kept? = none,
  pub readonly has_lost_answers: Bool = false,
}
  claim if @kept is some(kept) {
    kept.inherited <= min(@answers.size, kept.answers.size)
      and @answers[..kept.inherited] == kept.answers[..kept.inherited]
      and (kept.inherited == 0 or (kept.number == @number and kept.menu == @menu))
  }

pub fn Progress.new() -> Progress { Progress {} }

// Whether the shift is at this match, in this kitchen.
spec fn Progress.plays(self, number: MatchNumber, menu: Menu) -> Bool {
  @number == number and @menu == menu
}

pub fn Progress.answered(self, answer: Answer) -> Progress {
  claim result.plays(@number, @menu)
    and result.answers == @answers + [answer]
    and result.kept == @kept

  // Undo takes back the answers given since a shift was dropped before it brings that back.
  claim result.undone(result.answers.size) == self

  Progress { ..self, answers: @answers + [answer] }
}

pub fn Progress.started(self, number: MatchNumber, menu: Menu) -> Progress {
  claim result.plays(number, menu) and result.answers.is_empty()
  claim if @answers.is_empty() { result.kept == @kept } else { undo_brings_back(result, self) }

  Progress {
    ..self,
    number,
    menu,
    answers: [],
    kept: if @answers.is_empty() { @kept } else { @keep(0) },
  }
}

// Starts this match in this kitchen, unless the shift already has both.
pub fn Progress.moved_to(self, number: MatchNumber, menu: Menu) -> Progress {
  claim result.plays(number, menu)
  claim if @plays(number, menu) { result == self } else { result.answers.is_empty() }
  claim if @answers.is_empty() {
    result.kept == @kept
  } else {
    @plays(number, menu) or undo_brings_back(result, self)
  }

  // No answer is ever carried into another kitchen.
  claim result.answers.is_empty() or result.menu == @menu

  if (@number, @menu) == (number, menu) { self } else { @started(number, menu) }
}

// Goes back to a call, dropping its answer and all the later ones. Calls count from 1.
pub fn Progress.retaken(self, call: Int) -> Progress {
  require 1 <= call <= @answers.size
  claim result.plays(@number, @menu) and result.answers == @answers[..call - 1]
  claim undo_brings_back(result, self)

  Progress { ..self, answers: @answers[..call - 1], kept: @keep(call - 1) }
}

fn Progress.keep(self, inherited: Size) -> Kept {
  // A retake that has no new answer is only the start of the shift that's already kept.
  if @kept is some(kept) and kept.inherited == @answers.size { return Kept { ..kept, inherited } }
  Kept { number: @number, menu: @menu, answers: @answers, inherited }
}

// One undo brings back the dropped shift's match, its kitchen and all its answers, and then none is
// kept. If an undo would have brought back more of that shift before the drop, it still does.
spec fn undo_brings_back(after: Progress, dropped: Progress) -> Bool {
  undone = after.undone(after.answers.size)
  undone_before = dropped.undone(dropped.answers.size)
  fullest = if undone_before.answers.size > dropped.answers.size { undone_before } else { dropped }
  undone.plays(dropped.number, dropped.menu)
    and undone.answers == fullest.answers
    and undone.answers[..dropped.answers.size] == dropped.answers
    and undone.kept is none
}

// `calls` is how many of the answers the kitchen has used. That's all of them, unless a save has
// more than its match has calls.
pub fn Progress.undone(self, calls: Size) -> Progress {
  require calls <= @answers.size

  // It never loses any answer but the last.
  claim every i in 0..calls - 1 {
    result.plays(@number, @menu) and result.answers.get(i) == @answers[i]
  }

  // The result is a start of this shift or the whole of the kept one, in the kitchen that it had.
  claim (result.plays(@number, @menu)
      and result.answers.size <= @answers.size
      and result.answers == @answers[..result.answers.size])
    or (@kept is some(kept)
      and result.plays(kept.number, kept.menu)
      and result.answers == kept.answers)

  if @kept is some(kept) and calls <= kept.inherited {
    return Progress {
      ..self,
      number: kept.number,
      menu: kept.menu,
      answers: kept.answers,
      kept: none,
    }
  }

  if calls == 0 { self } else { Progress { ..self, answers: @answers[..calls - 1] } }
}
