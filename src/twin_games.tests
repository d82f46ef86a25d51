// What a name may change. Two players do the same things to the same cheese, and only one of them
// gives names. Everything that the two are shown has to match, apart from the Hand.
import random
import ./game { Game }
import ./player { Move, habits }
import ./printed { passages }

table Alias | name: Str {
  hand      | "the Hand"
  bare      | "Hand"
  plain     | "Gerald"
  nested    | "The Hand of the Hand"
  sign      | "Cold"
  longest   | "ËëëëëëëëëëëëëëëëëëëË"
}

type Twins {
  named: Game,
  nameless: Game,
  name: Text = "the Hand",
  names_by_day: List<Text> = [],  // the name that each night was passed with
  changed: Set<Text> = Set(),     // the commands whose answers have had a name in them
}

fn Twins.call(edit self, name: Str) {
  expect @named.answer("call me {name}").lines == ["The worms will call you {name}."]
  @name = name
}

fn Twins.play(edit self, act: Str) {
  nights = if act == "ignore 3" { 3 } else { 1 }
  @names_by_day.grow_by(nights, @name)
  for line in [act, "listen", "book"] { @compare(line) }
}

fn Twins.compare(edit self, line: Str) {
  shown = passages(@named.answer(line).lines)
  usual = passages(@nameless.answer(line).lines)
  expect shown == usual.map(passage => reworded(passage, @name_for(passage)))
  if shown != usual { @changed.add(line) }
}

// A verse goes by the day in its heading.
fn Twins.name_for(self, passage: Str) -> Text {
  if not passage.cut(' ').0.contains(":") { return @name }
  day = passage.cut_text(", day ").1?.cut('.').0.to_int() else panic("a verse has a day")
  @names_by_day[day - 1]
}

// The name replaces "The Hand" and "the Hand", and otherwise the word "Hand". This goes word by
// word, and doesn't call `Name.put_in`, so that one slip can't change both.
fn reworded(passage: Str, name: Str) -> Text {
  if name == "the Hand" { return passage }
  var out = List<Text>()
  for word in passage.words() {
    if word.trim_chars(ascii_set(",.?\"")) != "Hand" {
      out.push(word)
    } else if out.last() is some("The" | "the") {
      out[out.size - 1] = "{name}{word.trim_prefix("Hand")}"
    } else {
      out.push("{name}{word.trim_prefix("Hand")}")
    }
  }

  out.join(" ")
}

test "names change only what the Hand is called, and never an old verse" {
  set_time_limit(120s)
  acts = Move.all.map(move => "{move.line}") + ["ignore 3"]
  var changed = Set<Text>()
  for seed in 0..12 {
    var twins = Twins { named: Game(u64(seed)), nameless: Game(u64(seed)) }, dice = random.new(seed)
    for _ in 0..6 {
      for act in habits(edit dice, acts, 30) {
        if dice.below(4) == 0 { twins.call(Alias.all[dice.below(Alias.all.size)].name) }
        twins.play(act)
      }

      twins.compare("read all")
    }

    twins.compare("annals crown")
    twins.compare("eat")
    changed.add_all(twins.changed)
  }

  expect changed == Set.of(acts + ["listen", "book", "read all", "eat"])
}
