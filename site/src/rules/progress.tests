type FewMatches = Int where 1 <= it <= 3
type Step = answer(Answer) | start(FewMatches) | retake(u8) | undo

data Shift { number: Int = 1, answers: List<Answer> = [] }

test "undo takes back the answers given since, then brings back the latest dropped shift" (
  steps: List<Step>,
) {
  var progress = Progress(), shift = Shift {}, given_since = 0
  var kept: Shift? = none
  for step in steps {
    match step {
      :answer(answer) => {
        progress = progress.answered(answer)
        shift.answers.push(answer)
        given_since += 1
      }
      :start(number) => {
        progress = progress.started(MatchNumber(number))
        if not shift.answers.is_empty() { kept = shift }
        shift = Shift { number }
        given_since = 0
      }
      :retake(choice) => {
        if shift.answers.is_empty() { continue }
        earlier = Int(choice) % shift.answers.size
        progress = progress.retaken(earlier + 1)
        kept = shift
        shift.answers.truncate(earlier)
        given_since = 0
      }
      :undo => {
        progress = progress.undone(progress.answers.size)
        if given_since == 0 and kept.take() is some(dropped) {
          shift = dropped
        } else if shift.answers.pop() is not none {
          given_since = max(0, given_since - 1)
        }
      }
    }

    expect Shift { number: progress.number, answers: progress.answers } == shift
    expect (progress.kept is none) == (kept is none)
    expect json.try_decode<Progress>(json.encode(progress)) == progress
  }
}
