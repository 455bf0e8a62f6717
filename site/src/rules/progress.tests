import ../helpers { quick_chips, with_pence }

const menus: List<Menu> = [standard_menu, quick_chips, with_pence]

type MenuChoice = Int where 0 <= it <= 2
type FewMatches = Int where 1 <= it <= 3
type Step = answer(Answer) | start(FewMatches) | move(FewMatches, MenuChoice) | retake(u8) | undo

data Shift { number: Int = 1, menu: Menu = standard_menu, answers: List<Answer> = [] }

test "undo takes back the answers given since, then brings back the latest dropped shift" (
  steps: List<Step>,
) {
  var progress = Progress(), shift = Shift {}, given_since = 0
  var kept: Shift? = none
  for step in steps {
    // A retake with no new answer is only a start of the shift that's already kept.
    is_worth_keeping = not shift.answers.is_empty() and (given_since > 0 or kept is none)
    match step {
      :answer(answer) => {
        progress = progress.answered(answer)
        shift.answers.push(answer)
        given_since += 1
      }
      :start(number) => {
        progress = progress.started(MatchNumber(number), progress.menu)
        if is_worth_keeping { kept = shift }
        shift = Shift { number, menu: shift.menu }
        given_since = 0
      }
      :move(number, choice) => {
        progress = progress.started_or_carried_on(MatchNumber(number), menus[choice])
        if number != shift.number or menus[choice] != shift.menu {
          if is_worth_keeping { kept = shift }
          shift = Shift { number, menu: menus[choice] }
          given_since = 0
        }
      }
      :retake(choice) => {
        if shift.answers.is_empty() { continue }
        earlier = Int(choice) % shift.answers.size
        progress = progress.retaken(earlier + 1)
        if is_worth_keeping { kept = shift }
        shift.answers.truncate(earlier)
        given_since = 0
      }
      :undo => {
        progress = progress.undone(progress.answers.size)
        if given_since == 0 and kept.take() is some(dropped) {
          shift = dropped
        } else if shift.answers.pop() is not none {
          given_since = max(0, given_since - 1)
        }
      }
    }

    expect Shift { number: progress.number, menu: progress.menu, answers: progress.answers }
      == shift
    expect (progress.kept is none) == (kept is none)
    expect json.try_decode<Progress>(json.encode(progress)) == progress
  }
}
