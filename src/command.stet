// Reads what the player types.
import ./notation { Notation }

pub type Verb = open | close | toggle

pub type Command =
  | switch(verb: Verb, line: Text)
  | halftime
  | undo
  | restart
  | hint
  | look
  | show_as(Notation)
  | grids
  | grid(number: Int)
  | next
  | load(file: Text)
  | export(file: Text)
  | help
  | quit

pub const help = """
  Every town must stay lit, and every line within its limit, after each switch
  and when the kettles go on. Power divides among all closed lines, and more of
  it takes the paths of low resistance. Stations supply whatever is drawn from
  them. The line furthest over its limit trips, and the power divides again.

    open AB, close AB  throw a line's switch, which takes a minute (or just AB)
    halftime           blow the whistle and switch on the kettles (or go)
    undo, restart      take back your last step, or all of them
    hint               ask what to do next
    look               show the grid again
    decimals           show loads as decimals, such as 12.4
    fractions          show loads as fractions, such as 12 3/7
    grids              list the grids
    grid 3, next       play another grid
    load FILE          play a grid of your own
    export FILE        write this grid to a new file, to change or to share
    help, quit
  """

pub fn parse(typed: Str) -> Command? {
  lower = typed.lower_ascii()
  match lower.words().list() {
    ["open", line] => :switch(:open, line.upper_ascii())
    ["close", line] => :switch(:close, line.upper_ascii())
    ["halftime" | "go"] => :halftime
    ["undo"] => :undo
    ["restart"] => :restart
    ["hint"] => :hint
    ["look"] => :look
    ["decimals"] => :show_as(:decimals)
    ["fractions"] => :show_as(:fractions)
    ["grids"] => :grids
    ["grid", number] => :grid(try number.to_int())
    ["next"] => :next
    ["load", _, ..] => :load(after_word("load", typed))
    ["export", _, ..] => :export(after_word("export", typed))
    ["help" | "?"] => :help
    ["quit" | "exit" | "q"] => :quit
    [line] if line.size == 2 => :switch(:toggle, line.upper_ascii())
    else => none
  }
}

// The rest of a command that begins with this word, with its capitals and inner spaces kept.
fn after_word(word: Str, typed: Str) -> Text { typed.trim()[word.size..].trim() }

test "case and spacing don't matter" {
  expect parse("  OPEN \t ab ") == :switch(:open, "AB")
  expect parse("bc") == :switch(:toggle, "BC")
  expect parse("Go") == :halftime
  expect parse("grid 3") == :grid(3)
  expect parse("DECIMALS") == :show_as(:decimals)
}

test "a file's name is the rest of the line, trimmed" {
  expect parse("Load load") == :load("load")
  expect parse(" EXPORT \t Away  Day.grid ") == :export("Away  Day.grid")
}

test "anything else isn't a command" {
  expect parse(
    each("", "open", "open ab bc", "grid three", "brew tea", "load", "export ", "exports a")
  ) is none
  expect parse("decimals 2") is none
}
