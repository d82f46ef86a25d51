test "a school passes over a title that's taken, and the other school keeps its turn" {
  expect choose_titles(34, []) == Schism { orthodoxy: :unbudging, heresy: :chance }
  expect choose_titles(34, [Schism { orthodoxy: :unbudging, heresy: :allegory }])
    == Schism { orthodoxy: :ancient, heresy: :chance }
  expect choose_titles(34, [Schism { orthodoxy: :ancient, heresy: :chance }])
    == Schism { orthodoxy: :unbudging, heresy: :allegory }
}

test "there are names enough for each region to keep a schism over each conduct" (turns: [u8; 5]) {
  var names = Set<Text>()
  for conduct in Conduct.all {
    doctrine = Doctrine { conduct, sign: :cold }
    var running = List<Schism>()
    for turn in turns {
      schism = choose_titles(turn, running)
      names.extend([schism.keepers(doctrine), schism.dissenters(doctrine)])
      running.push(schism)
    }
  }

  expect names.size == 4 * 5 * 2
}
