// What each morning shows.
import ./game { Game, world_of }
import ./player { played, say, train }

test "the morning says who is sinning, abstaining or protesting" {
  var game = played(29, "turn, turn, warm, slice foot")
  sixth = say(edit game, "turn")
  expect sixth.contains("Day 6 Crown quarreling, though it is forbidden")
  expect sixth.contains("Foot feasting, so as not to quarrel")
  expect say(edit game, "warm").contains("Day 7 Crown singing, in protest at the Dizzy Disputation")
}

test "two prayers are overheard each morning, and all five by listening" {
  var game = Game(1)
  expect say(edit game, "look").count("\"") == 2 * 2
  expect say(edit game, "listen").count("\"") == 2 * 5
}

test "every morning says which face is on top" {
  var game = Game(1)
  expect game.opening().lines.has("The Crown is on top.")
  expect game.answer("turn").lines.has("The Foot is on top.")
  expect game.answer(each("look", "chill", "ignore 3")).lines.has("The Foot is on top.")
  expect game.answer("turn").lines.has("The Crown is on top.")
}

test "after long neglect, the latest verses are shown and the rest are counted" {
  var game = Game(1)
  train(edit game, :rind, :sing, "sniff rind", "Revelation")
  before = world_of(game).church.archive.verses.size
  answer = say(edit game, "ignore 400")
  verses = world_of(game).church.archive.verses
  expect answer.contains("They write {verses.size - before} verses meanwhile.")
  expect answer.count(", day ") == 4 and answer.contains(" {verses[verses.size - 1].citation} ")
}
