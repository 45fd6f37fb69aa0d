import ../rules/puppet { Side }
import ./fidgets { habits, raised_knee }
import ./truth_helpers { expect_true_timetable }
import ./visitors { visitors }

const repertoire: List<Fidget> = habits + visitors + Side.all.map(raised_knee)

fn saying(words: Str) -> Fidget {
  repertoire.first_where(it => it.busy.words.contains(words)) else panic("no fidget says that")
}

test "a line tells of all that starts or stops in its second, beginning with him" {
  spells = [
    Spell { fidget: saying("lean on the left"), from: 0, until: 4 },
    Spell { fidget: saying("newspaper"), from: 4 },
    Spell { fidget: saying("lean on the right"), from: 7, until: 10 },
  ]
  expect timetable_of(spells, 10).entries.map(it => "{it.second}: {it.words}") == [
    "0: Reads the newspaper. The goat leans on the left shin.",
    "4: Lets the newspaper sink to his lap. The goat, bored, goes back toward the door.",
    "7: The goat comes to lean on the right shin.",
  ]
}

test "any spells that agree make a true timetable" (drawn: List<(u16, u8, u8)>) {
  var spells = List<Spell>()
  for (index, start, length) in drawn {
    from = Int(start) % 20
    spell = Spell {
      fidget: repertoire[index % repertoire.size],
      from,
      until: from + 1 + length % 9,
    }

    if spells.all(it => it.agrees_with(spell)) { spells.push(spell) }
  }

  expect_true_timetable(timetable_of(spells, 24))
}
