import crc
import ./calls { asks_again }
import ./kitchen { replay }
import ./matchday { Matchday }
import ./menu { CookMinutes, Figures, HoldMinutes }
import ./timetable { closing }

test "whatever an old save holds, only its match and its kitchen are carried on" (
  saved: ProgressV1,
) {
  opened = json.decode<Progress>(json.encode(saved))
  expect opened.told_of_loss() == Progress().started(saved.number, saved.menu)
}

// It covers each answer's next call in every kitchen, and the order and the end of a shift's calls.
fn checksum_of_calls() -> u32 {
  var checksum: u32 = 0
  for cook in 3..=30 {
    for hold in 5..=60 {
      figures = Figures {
        ..standard_menu.pies,
        cook_minutes: CookMinutes(cook),
        hold_minutes: HoldMinutes(hold),
      }

      for answer in Answer.all {
        checksum = crc.crc32(
          checksum,
          List.filled_by(closing, minute => u8(asks_again(figures, minute, answer))),
        )
      }
    }
  }

  answers = List.filled_by(closing, i => Answer.all[i * i % 7 % 3])
  for call in replay(standard_menu, Matchday(1).orders, answers).calls {
    checksum = crc.crc32(checksum, "{call.dish.name} {call.minute}")
  }

  checksum
}

// If the checksum changes, saved answers would land on other calls. So raise the version with it.
test "the calls stay where they are for as long as a save's version does" {
  expect json.encode(Progress()).starts_with(`{"stet_version":2,`)
    and checksum_of_calls() == 3421880087
}
