// A sitting at the game. It answers each line that the player types with the text to print.
import ./command { Verb }
import ./diagram
import ./disk
import ./grid_file
import ./notation { Notation }
import ./puzzle { Puzzle, puzzles }
import ./refusal { Refusal }
import ./round { Round }
import ./screen
import ./search { find_route }
import ./story
import ./vetting { find_flaw }

// One of the grids that come with the game.
pub type GridNumber = Int where 1 <= it <= puzzles.size

pub type Game {
  number: Int,
  round: Round,
  solved: Set<Int> = Set(),
  loaded: List<Puzzle> = [],
  notation: Notation = :fractions,
}
  claim 1 <= @number <= puzzles.size + @loaded.size
  claim every own in @loaded { find_flaw(own.grid, own.minutes) is none }

pub type Reply = say(Text) | quit

pub fn Game.new(number: GridNumber) -> Game {
  claim result.notation == :fractions

  Game { number, round: new_round(puzzles[number - 1]) }
}

fn new_round(puzzle: Puzzle) -> Round { Round(puzzle.grid, puzzle.minutes) }

fn Game.grid_count(self) -> Int { puzzles.size + @loaded.size }

// The number of the grid at this index in `loaded`. The player's grids come after the game's own.
fn loaded_number(index: Int) -> Int { puzzles.size + 1 + index }

fn Game.numbered(self, number: Int) -> read Puzzle {
  first_loaded = loaded_number(0)
  if number < first_loaded { puzzles[number - 1] } else { @loaded[number - first_loaded] }
}

pub fn Game.welcome(self) -> Text { "KETTLES AT HALFTIME\n\n{instructions()}\n\n{@full_view()}" }

fn instructions() -> Text { "{command.help}\n\n{diagram.legend}" }

pub fn Game.respond(edit self, typed: Str) -> Reply {
  // Choosing a notation changes nothing else, and nothing else changes the notation.
  claim if command.parse(typed) is some(:show_as(chosen)) {
    identical(self, Game { ..old self, notation: chosen })
  } else {
    @notation == old @notation
  }

  @obey(typed) catch refusal { :say(@refusal_text(refusal)) }
}

// Carries out a command, or fails with a Refusal.
fn Game.obey(edit self, typed: Str) -> Reply {
  claim if fails { identical(self, old self) }

  parsed = command.parse(typed) else fail Refusal.not_a_command
  text = match parsed {
    :switch(verb, name) => @throw_switch(verb, name)
    :halftime => @blow_whistle()
    :undo => @undo()
    :restart => @start(@number)
    :hint => @hint()
    :look => @full_view()
    :show_as(notation) => @show_as(notation)
    :grids => @grid_list()
    :grid(number) => @start(number)
    :next => @start(@number + 1)
    :load(file) => @load(file)
    :export(file) => @export(file)
    :help => instructions()
    :quit => return :quit
  }

  :say(text)
}

fn Game.throw_switch(edit self, verb: Verb, name: Str) -> Text {
  line = @round.grid.find_line(name) else fail Refusal.no_such_line
  was_closed = @round.closed()[line]
  if @round.ending is none and verb == (if was_closed { Verb.close } else { Verb.open }) {
    fail Refusal.already_set(name, was_closed)
  }

  @round.throw_switch(line)
  "You {if was_closed { "open" } else { "close" }} {@round.grid.line_name(line)}.\n\n{@round_view()}"
}

fn Game.blow_whistle(edit self) -> Text {
  @round.blow_whistle()
  if @round.ending == :won { @solved.add(@number) }
  @round_view()
}

fn Game.undo(edit self) -> Text {
  step = if @round.is_after_whistle() { "the whistle" } else { "your last switch" }
  @round.undo()
  "The clock goes back to just before {step}.\n\n{@round_view()}"
}

fn Game.hint(self) -> Text {
  if @round.ending == :won { return "You've solved this one. Put the kettle on." }
  grid = @round.grid
  route = find_route(grid, @round.moves, @round.minutes) else panic("every grid can be won")
  undo_count = @round.moves.size - route.kept + (if @round.is_after_whistle() { 1 } else { 0 })
  if undo_count > 0 {
    return "You need to go back {undo_count.with_noun("step", "steps")}. Try: undo"
  }

  line = route.rest.first() else return "The grid is ready. Try: halftime"
  verb = if @round.closed()[line] { "open" } else { "close" }
  "You're {route.rest.size.with_noun("switch", "switches")} from a win. Try: {verb} {grid.line_name(line)}"
}

fn Game.show_as(edit self, notation: Notation) -> Text {
  @notation = notation
  "Loads are now shown as {notation.name}.\n\n{@round_view()}"
}

fn Game.start(edit self, number: Int) -> Text {
  if not (1 <= number <= @grid_count()) { fail Refusal.no_such_grid }
  @number = number
  @round = new_round(@numbered(number))
  @full_view()
}

fn Game.load(edit self, file: Str) -> Text {
  claim if fails { identical(self, old self) }

  // It loses no grid but one of the player's that has the same title.
  claim every at, own in old @loaded {
    @loaded.get(at) == own or (@number == loaded_number(at) and @loaded[at].title == own.title)
  }

  contents = disk.read(file) catch problem { fail Refusal.not_loaded(file, problem.reason) }
  puzzle = grid_file.parse(contents) catch mistake { fail Refusal.not_loaded(file, "{mistake}") }
  if find_flaw(puzzle.grid, puzzle.minutes) is some(flaw) {
    fail Refusal.not_loaded(file, flaw.reason(puzzle.grid, @notation))
  }

  index = @loaded.find_where(own => own.title == puzzle.title) else @loaded.size
  if index < @loaded.size { @loaded[index] = puzzle } else { @loaded.push(puzzle) }

  number = loaded_number(index)
  @solved.swap_remove(number)
  @start(number)
}

fn Game.export(self, file: Str) -> Text {
  disk.write_new(file, grid_file.format(@numbered(@number))) catch problem {
    fail Refusal.not_exported(file, problem.reason)
  }

  "Exported to {disk.shown_name(file)}."
}

// The grid's heading and briefing, and then the round.
fn Game.full_view(self) -> Text {
  puzzle = @numbered(@number)
  heading = "=== Grid {@number} of {@grid_count()}: {puzzle.title} ==="
  "{heading}\n{screen.wrap(puzzle.briefing)}\n\n{@round_view()}"
}

// The round, and what to do next if it's over.
fn Game.round_view(self) -> Text {
  shown = screen.show(@round, @notation)
  ending = @round.ending else return shown
  advice = if ending != :won {
    "Type undo or restart."
  } else if @solved.size == @grid_count() {
    "Full time! You've solved every grid, and nobody noticed a thing."
  } else if @number == @grid_count() {
    "Solved! Type grids to see what's left."
  } else {
    "Solved! Type next for another grid."
  }

  "{shown}\n\n{advice}"
}

fn Game.grid_list(self) -> Text {
  List
    .filled_by(@grid_count(), index => {
      mark = if @solved.has(index + 1) { " (solved)" } else { "" }
      "{index + 1}. {@numbered(index + 1).title}{mark}"
    })
    .join("\n")
}

fn Game.switch_list(self) -> Text {
  grid = @round.grid
  "The switches are on {story.listed(grid.switches().map(line => grid.line_name(line)))}."
}

fn Game.refusal_text(self, refusal: Refusal) -> Text {
  match refusal {
    :not_a_command => "That isn't a command. Type help for the list."
    :no_such_line => "There's no such line. {@switch_list()}"
    :no_switch => "That line has no switch. {@switch_list()}"
    :already_set(line, is_closed) =>
      "{line} is {if is_closed { "closed" } else { "open" }} already."
    :out_of_time => screen.time_left(@round)
    :round_is_over if @number == @grid_count() => "This round is over. Type undo, restart or grids."
    :round_is_over => "This round is over. Type undo, restart or next."
    :nothing_to_undo => "There's nothing to undo."
    :no_such_grid => "The grids run from 1 to {@grid_count()}."
    :not_loaded(file, reason) => "Can't load {disk.shown_name(file)}: {reason}"
    :not_exported(file, reason) => "Can't export to {disk.shown_name(file)}: {reason}"
  }
}
