// Turns an order into a repeat and any sheet. All that can be refused is refused here, before
// anything is saved.
import ./collection { Collection }
import ./order { Order }
import ./printing { Layout }
import ./wording

pub type PrintJob {
  pub readonly repeat_name: Text,
  pub readonly sheet_name: Text,  // An old sheet may have this name even if none is ordered.
  wanted: Order,
  layout: Layout,
  title: Text,
  move_lines: List<Text>,
}

pub type Problem = no_such_scheme(summary: Text) | small_sheet

pub fn Problem.message(self) -> Text {
  match self {
    :no_such_scheme(summary) => "--print is too large, since {summary}"
    :small_sheet => "the sheet is too small to hold a whole copy of every color"
  }
}

pub fn PrintJob.new(collection: Collection, wanted: Order) -> PrintJob {
  if wanted.scheme_number > collection.found.size {
    fail Problem.no_such_scheme(collection.summary())
  }

  index = wanted.scheme_number - 1
  var layout = Layout(collection.design(), collection.colored(index), wanted.motif_length)
  if wanted.roller is some(circumference) { layout.fit_roller(circumference) }
  if wanted.sheet is some(size) and not layout.holds_every_color(size) { fail Problem.small_sheet }

  PrintJob {
    repeat_name: collection.file_name(index, "-repeat"),
    sheet_name: collection.file_name(index, "-sheet"),
    wanted,
    layout,
    title: collection.title(index),
    move_lines: collection.move_lines(index),
  }
}

pub fn PrintJob.draw_repeat(self) -> Text { @layout.draw(@layout.repeat_size(), @title) }

// Returns none if no sheet is ordered.
pub fn PrintJob.draw_sheet(self) -> Text? { @wanted.sheet.map(size => @layout.draw(size, @title)) }

// Returns the list's entry for each file, and for an old sheet that's left beside the new repeat.
pub fn PrintJob.entries(self, had_sheet: Bool) -> List<Text> {
  lines = @move_lines + wording.repeat_lines(@layout, @wanted.roller)
  var entries: List<Text> = [wording.entry(@repeat_name, lines)]
  if @wanted.sheet is some(size) {
    entries.push(wording.entry(@sheet_name, [wording.sheet_line(size)]))
  } else if had_sheet {
    entries.push(wording.entry(@sheet_name, [wording.old_sheet_line]))
  }

  entries
}
