// What happens during a drill, and how it's put into words.
import ./barrier { Span }
import ./drill_clock
import ./site { Cm, Role }

pub type Event =
  | ordered(gate: Size, role: Role, from: Cm, to: Cm)
  | arrived(gate: Size, opening: Cm)
  | trying_backup(gate: Size, opening: Cm)
  | given_up(gate: Size, role: Role, opening: Cm)
  | went_silent(gate: Size, span: Span)
  | heard_again(gate: Size, opening: Cm)
  | replanned(lowest_openings: List<Cm>)
  | stage_ended(number: Int, openings: List<Span>)

pub port Timeline {
  record(take event: Event)
}

// Prints each event as it happens.
pub data Printer { names: List<Text>, shows_movements: Bool }

pub Printer is Timeline {
  fn record(self, take event: Event) {
    if event is :ordered(_, _, _, _) | :arrived(_, _) and not @shows_movements { return }
    time = drill_clock.minutes_and_seconds(drill_clock.now())
    Console.print("{time.pad_start(6)}  {@describe(event)}")
  }
}

fn Printer.describe(self, event: Event) -> Text {
  match event {
    :ordered(gate, role, from, to) =>
      "{@names[gate]} is ordered from {from} to {to} cm on its {role.name} drive."
    :arrived(gate, opening) => "{@names[gate]} reports {opening} cm."
    :trying_backup(gate, opening) =>
      "{@names[gate]} sticks at {opening} cm. Its backup drive will be tried."
    :given_up(gate, :main, opening) =>
      "{@names[gate]} sticks at {opening} cm, and has no backup drive."
    :given_up(gate, :backup, opening) =>
      "{@names[gate]} sticks at {opening} cm on its backup drive too."
    :went_silent(gate, span) =>
      "{@names[gate]}'s sensor is silent. It may be anywhere from {span.low} to {span.high} cm."
    :heard_again(gate, opening) => "{@names[gate]}'s sensor is back, and reports {opening} cm."
    :stage_ended(number, openings) =>
      row("Stage {number} done:", openings.map(span => span_text(span)))
    :replanned(lowest_openings) => row("New plan, to:", lowest_openings.map(opening => "{opening}"))
  }
}

// A line with a column for each gate.
fn row(title: Str, cells: [Text]) -> Text {
  title.pad_end(15) + cells.map(cell => " " + cell.pad_start(4)).join("")
}

pub fn span_text(span: Span) -> Text {
  if span.low == span.high { "{span.low}" } else { "{span.low}-{span.high}" }
}
