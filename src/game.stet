// A game as a function from typed lines to printed lines. It uses no ports.
import ./command { Command }
import ./kitchen { Cheese }
import ./narration
import ./page { Page }

pub type Game { cheese: Cheese = Cheese(), pub readonly is_over: Bool = false }

pub fn Game.new() -> Game { Game {} }

pub fn Game.opening(self) -> Page {
  var page = Page()
  for line in narration.introduction.lines() { page.line(line) }
  page
}

pub fn Game.answer(edit self, line: Str) -> Page {
  var page = Page()
  parsed = command.parse(line) catch mistake {
    page.line(mistake.advice)
    return page
  }

  if parsed is some(order) { @obey(edit page, order) }
  page
}

fn Game.obey(edit self, edit page: Page, order: Command) {
  match order {
    :act(act) => {
      narration.tell_act(edit page, @cheese, act)
      @cheese.undergo(act)
    }
    :ignore(nights) => {
      narration.tell_neglect(edit page, nights)
      @cheese.undergo(:ignore)
    }
    :help => for line in narration.help.lines() { page.line(line) }
    :quit => @is_over = true
  }
}
