// The sheet in the tray, with undo and redo. The sheet is always worked out from the steps that led
// to it, so undo only has to forget a step, and never has to reverse one.
import ./paper { Paper }
import ./sheet { Move, Palette, Sheet, Spot }

pub type Step =
  | make(Move)
  | recolor(Palette)
  | lay(Paper)
  // Clearing the bath starts another sheet, and gives it a number.
  | clear(sheet_number: Int)

spec fn moves_after(steps: [Step]) -> [Move] {
  last = steps.last() else return []
  earlier = moves_after(steps[..steps.size - 1])
  match last {
    :make(move) => earlier + [move]
    :recolor(_) | :lay(_) => earlier
    :clear(_) => []
  }
}

spec fn palette_after(first: Palette, steps: [Step]) -> Palette {
  last = steps.last() else return first
  if last is :recolor(palette) { palette } else { palette_after(first, steps[..steps.size - 1]) }
}

spec fn paper_after(first: Paper, steps: [Step]) -> Paper {
  last = steps.last() else return first
  if last is :lay(paper) { paper } else { paper_after(first, steps[..steps.size - 1]) }
}

spec fn sheet_number_after(steps: [Step]) -> Int {
  claim result == 0 or steps.has(:clear(result))

  last = steps.last() else return 0
  if last is :clear(number) { number } else { sheet_number_after(steps[..steps.size - 1]) }
}

fn replay(first_palette: Palette, first_paper: Paper, steps: [Step]) -> Sheet {
  claim result.moves == moves_after(steps) and result.palette == palette_after(first_palette, steps)
  claim result.paper == paper_after(first_paper, steps)

  var sheet = Sheet { palette: first_palette, moves: [], paper: first_paper }
  for step in steps {
    match step {
      :make(move) => sheet.moves.push(move)
      :recolor(palette) => sheet.palette = palette
      :lay(paper) => sheet.paper = paper
      :clear(_) => sheet.moves.clear()
    }
  }

  sheet
}

// `undone` has the steps that can be redone, with the next one last.
pub type Tray {
  pub readonly sheet: Sheet,
  // The palette and the paper from before any step.
  pub readonly first_palette: Palette,
  pub readonly first_paper: Paper,
  pub readonly steps: List<Step>,
  pub readonly undone: List<Step>,
}
  claim @sheet == replay(@first_palette, @first_paper, @steps)

pub fn Tray.new() -> Tray { Tray.holding(Sheet.blank()) }

spec fn Tray.has_only_moves(self) -> Bool {
  every step in @steps { step is :make(_) }
}

// Returns a tray that holds this sheet, whose moves can be undone one by one.
pub fn Tray.holding(sheet: Sheet) -> Tray {
  claim result.sheet == sheet and result.has_no_sheet_after(0) and result.has_only_moves()

  var steps = List<Step>()
  for move in sheet.moves { steps.push(:make(move)) }

  Tray { sheet, first_palette: sheet.palette, first_paper: sheet.paper, steps, undone: [] }
}

// Returns which sheet is in the tray. It's 0 until the bath is cleared.
pub fn Tray.sheet_number(self) -> Int {
  claim result == sheet_number_after(@steps)

  for at, step in reverse @steps {
    // None of the steps that have been passed is a clearing.
    invariant sheet_number_after(@steps[..at]) == sheet_number_after(@steps)

    if step is :clear(number) { return number }
  }

  0
}

// Returns whether undo and redo can only reach sheets that have this number or a lower one.
pub spec fn Tray.has_no_sheet_after(self, newest: Int) -> Bool {
  (every step in @steps {
    if step is :clear(number) { number <= newest }
  })
    and (every step in @undone {
      if step is :clear(number) { number <= newest }
    })
}

pub fn Tray.perform(edit self, take step: Step) {
  claim @steps == old @steps + [step] and @undone.is_empty()
  claim @sheet.moves == match step {
    :make(move) => old @sheet.moves + [move]
    :recolor(_) | :lay(_) => old @sheet.moves
    :clear(_) => []
  }

  claim @sheet.palette == if step is :recolor(palette) { palette } else { old @sheet.palette }
  claim @sheet.paper == if step is :lay(paper) { paper } else { old @sheet.paper }

  @steps.push(step)
  @undone.clear()
  @sheet = replay(@first_palette, @first_paper, @steps)
}

// Carries the last step on to another spot, so that one undo takes back a whole pull. Returns false
// if that step isn't a pull.
pub fn Tray.extend_pull(edit self, to: Spot) -> Bool {
  claim result == ((old @steps).last() is some(:make(:pull(_))))
  claim @steps.size == (old @steps).size
  claim if result {
    @steps[..@steps.size - 1] == (old @steps)[..@steps.size - 1]
  } else {
    self == old self
  }

  claim if (old @steps).last() is some(:make(:pull(path))) {
    @steps.last() is some(:make(:pull(longer))) and longer == path + [to] and @undone.is_empty()
  }

  some(:make(:pull(path))) = @steps.last() else return false
  @steps[@steps.size - 1] = :make(:pull(path + [to]))
  @undone.clear()
  @sheet = replay(@first_palette, @first_paper, @steps)
  true
}

// Returns false if there's nothing to undo.
pub fn Tray.undo(edit self) -> Bool {
  claim result == not (old @steps).is_empty()
  claim if result { @steps == (old @steps)[..(old @steps).size - 1] } else { self == old self }
  claim if (old @steps).last() is some(step) { @undone == old @undone + [step] }

  @undone.push(@steps.pop() else return false)
  @sheet = replay(@first_palette, @first_paper, @steps)
  true
}

// Returns false if there's nothing to redo.
pub fn Tray.redo(edit self) -> Bool {
  claim result == not (old @undone).is_empty()
  claim if (old @undone).last() is some(step) {
    @steps == old @steps + [step] and @undone + [step] == old @undone
  } else {
    self == old self
  }

  @steps.push(@undone.pop() else return false)
  @sheet = replay(@first_palette, @first_paper, @steps)
  true
}

// The rules, from the marbler's side. These functions are only here to be proved.

// After any steps, as many undos bring back exactly the sheet that was there before.
pub fn undo_brings_back_the_sheet(before: Tray, steps: [Step]) -> Bool {
  claim result

  var tray = copy before
  for count, step in steps {
    invariant tray.steps == before.steps + steps[..count]

    tray.perform(step)
  }

  for count in 0..steps.size {
    invariant tray.steps == before.steps + steps[..steps.size - count]

    _ = tray.undo()
  }

  tray.sheet == before.sheet
}

// Redo takes back an undo, and leaves the tray just as it was.
pub fn redo_takes_back_an_undo(before: Tray) -> Bool {
  claim result

  var tray = copy before
  if tray.undo() { _ = tray.redo() }
  tray == before
}

// Each undo takes the last move off a reopened sheet, and changes nothing else.
pub fn undo_only_takes_moves_off_a_reopened_sheet(sheet: Sheet, undos: Size) -> Bool {
  claim result

  var tray = Tray.holding(sheet)
  for count in 0..undos {
    invariant tray.has_only_moves() and tray.sheet.palette == sheet.palette
    invariant tray.sheet.moves == sheet.moves[..max(sheet.moves.size - count, 0)]

    _ = tray.undo()
  }

  tray.sheet.palette == sheet.palette
    and tray.sheet.paper == sheet.paper
    and tray.sheet.moves == sheet.moves[..max(sheet.moves.size - undos, 0)]
}
