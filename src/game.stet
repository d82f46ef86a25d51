// A game as a function from typed lines to printed lines. It uses no ports.
import ./command { Command, Nights }
import ./ending
import ./kitchen { Act, Region, promised_sign }
import ./narration
import ./page { Page }
import ./reading
import ./screens
import ./world { World }

const verses_shown_after_neglect = 4

pub type Game { world: World, pub readonly is_over: Bool = false }
  // No command changes or removes a verse.
  claim every method {
    @world.church.archive.verses.starts_with((old @world).church.archive.verses)
  }

pub fn Game.new(seed: u64) -> Game { Game { world: World(seed) } }

pub fn Game.opening(self) -> Page {
  var page = Page()
  page.line("THEOLOGY OF THE CHEESE (cheese number {@world.seed})")
  page.gap()
  for line in narration.introduction.lines() { page.line(line) }
  @greet_morning(edit page)
  page
}

spec fn is_obeyed(order: Command, was: Game, now: Game) -> Bool {
  match order {
    :act(act) => has_passed(was.world, now.world, act, 1) and now.is_over == was.is_over
    :ignore(nights) =>
      has_passed(was.world, now.world, :ignore, nights) and now.is_over == was.is_over
    :eat | :quit => now.is_over and identical(now.world, was.world)
    :call(name) => now.world.is_renamed(was.world, name) and now.is_over == was.is_over
    else => identical(now, was)
  }
}

// That many nights have passed, and each region has felt what `help` promises of the act. Only
// ignoring is done for more than one night at a time. No night changes the name.
spec fn has_passed(was: World, now: World, act: Act, nights: Int) -> Bool {
  now.today == was.today + nights
    and now.church.archive.name == was.church.archive.name
    and (nights == 0 or now.cheese.previous_act == act)
    and every region: Region {
      every day in was.today..now.today {
        if day == was.today or act == :ignore {
          now.church.days_in(region)[day].sign == promised_sign(was.cheese, region, act)
        }
      }
    }
}

pub fn Game.answer(edit self, line: Str) -> Page {
  // Looking, reading and mistyping never change the game.
  claim identical(self, old self)
    or (command.parse(line) returns some(order)
      and order is :act(_) | :ignore(_) | :call(_) | :eat | :quit)

  // A line that's read as a command is carried out.
  claim if command.parse(line) returns some(order) { is_obeyed(order, old self, self) }

  // Nothing that's typed keeps the player waiting for more than 100,000 nights.
  claim @world.today <= (old @world).today + 100_000

  var page = Page()
  parsed = command.parse(line) catch mistake {
    page.line(mistake.advice)
    return page
  }

  if parsed is some(order) { @obey(edit page, order) }
  page
}

fn Game.obey(edit self, edit page: Page, order: Command) {
  claim is_obeyed(order, old self, self)

  match order {
    :act(act) => {
      narration.tell_act(edit page, @world, act)
      @pass_nights(edit page, act, 1)
    }
    :ignore(nights) => {
      narration.tell_neglect(edit page, nights)
      @pass_nights(edit page, :ignore, nights)
    }
    :eat => {
      ending.tell_eating(edit page, @world)
      @is_over = true
    }
    :look => screens.show_morning(edit page, @world)
    :listen => screens.show_day(edit page, @world, Region.all)
    :annals(region) => screens.show_annals(edit page, @world, region)
    :contents => reading.show_contents(edit page, @world.church)
    :read_chapter(number) => reading.show_chapter(edit page, @world.church, number)
    :read_all => reading.show_book(edit page, @world.church)
    :call(name) => {
      narration.tell_name(edit page, name)
      @world.rename(name)
    }
    :help => for line in narration.help.lines() { page.line(line) }
    :quit => @is_over = true
  }
}

fn Game.pass_nights(edit self, edit page: Page, act: Act, nights: Nights) {
  claim has_passed(old @world, @world, act, nights)

  verses_before = @world.church.archive.verses.size
  for night in 0..nights {
    invariant has_passed(old @world, @world, act, night)
    invariant night > 0 or identical(@world, old @world)

    for outcome in @world.pass_night(act) { narration.tell_ordeal(edit page, outcome) }
  }

  most = if nights == 1 { @world.church.archive.verses.size } else { verses_shown_after_neglect }
  screens.show_new_verses(edit page, @world, verses_before, most)
  @greet_morning(edit page)
}

fn Game.greet_morning(self, edit page: Page) {
  page.gap()
  screens.show_morning(edit page, @world)
}
