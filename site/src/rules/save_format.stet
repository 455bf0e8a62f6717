// How a Progress is saved, and what becomes of a save in the old format.
part of progress

Kept is Json

// An answer is saved without its call, so any change that moves the calls needs a new version.
pub Progress is Json {
  is_saved = true
  version = 2
  fn upgrade(take old: ProgressV1) -> Progress { old.restarted() }
}

// A save from when the waits had other lengths. One that has no menu is from before there were any
// but the standard.
data ProgressV1 {
  number: MatchNumber = 1,
  menu: Menu = standard_menu,
  answers: List<Answer> = [],
  kept: Kept? = none,
}

pub ProgressV1 is Json

// Its answers would land on other calls, so only its match and its kitchen are carried on.
fn ProgressV1.restarted(self) -> Progress {
  claim result.plays(@number, @menu) and result.answers.is_empty() and result.kept is none
  claim result.has_lost_answers == (@answers.size > 0 or (@kept?.answers.size else 0) > 0)

  has_kept_answers = @kept is some(kept) and not kept.answers.is_empty()
  Progress {
    number: @number,
    menu: @menu,
    has_lost_answers: has_kept_answers or not @answers.is_empty(),
  }
}

// `has_lost_answers` is true from an upgrade that dropped some until the cook has been told.
pub fn Progress.told_of_loss(self) -> Progress { Progress { ..self, has_lost_answers: false } }
