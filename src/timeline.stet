// What happens during a drill, and how it's put into words.
import ./barrier { Barrier, Span }
import ./drill { Water }
import ./drill_clock
import ./site { Cm, Role, Site }

// A gate's column in a line of openings: the widest that it may be open, and why it may be less.
pub data Column { widest_cm: Cm, mark: Mark = :exact }

pub table Mark | symbol: Str {
  exact        | " "
  moving       | "v"
  silent       | "?"
}

pub fn columns(known: Barrier) -> List<Column> {
  known.gates.map(state => Column {
    widest_cm: state.span.high,
    mark: match state.phase {
      :resting | :stuck => :exact
      :starting | :running => :moving
      :unreported => :silent
    },
  })
}

pub type Event =
  | forecast(Water)
  | openings(List<Column>)
  | ordered(gate: Size, role: Role, from: Cm, to: Cm)
  | report_delayed(gate: Size, seconds: Size)
  | arrived(gate: Size, opening: Cm)
  | trying_backup(gate: Size, opening: Cm)
  | given_up(gate: Size, role: Role, opening: Cm)
  | went_silent(gate: Size, span: Span)
  | heard_again(gate: Size, opening: Cm)
  | replanned(lowest_openings: List<Cm>)
  | stage_ended(number: Int, openings: List<Column>)
  | water_arrived
  | wait_over

pub port Timeline {
  record(take event: Event)
}

// Prints each event as it happens.
pub type Printer { names: List<Text>, column_width: Size, shows_movements: Bool }

pub fn Printer.new(site: Site, shows_movements: Bool) -> Printer {
  widest = site.gates.map(gate => gate.opening_cm).max() else panic("a site has a gate")
  Printer {
    names: site.gates.map(gate => gate.name),
    column_width: "{widest}".size + 1,
    shows_movements,
  }
}

pub Printer is Timeline {
  fn record(self, take event: Event) {
    if event is :ordered(_, _, _, _) | :arrived(_, _) and not @shows_movements { return }
    time = drill_clock.minutes_and_seconds(drill_clock.now())
    Console.print("{time.pad_start(6)}  {@describe(event)}")
  }
}

fn Printer.describe(self, event: Event) -> Text {
  match event {
    :forecast(water) => "Water at {water.level_cm} cm is due at {drill_clock.minutes_and_seconds(water.arrives_at_second)}."
    :openings(openings) => @row("Openings, cm:", openings)
    :water_arrived => "The water arrives."
    :wait_over => "The wait for silent sensors is over."
    :ordered(gate, role, from, to) =>
      "{@names[gate]} is ordered from {from} to {to} cm on its {role.name} drive."
    :report_delayed(gate, seconds) => {
      delay = drill_clock.minutes_and_seconds(seconds)
      "{@names[gate]}'s sensor dropped out, which delayed its report by {delay}."
    }
    :arrived(gate, opening) => "{@names[gate]} reports {opening} cm."
    :trying_backup(gate, opening) =>
      "{@names[gate]} sticks at {opening} cm. Its backup drive will be tried."
    :given_up(gate, :main, opening) =>
      "{@names[gate]} sticks at {opening} cm, and has no backup drive."
    :given_up(gate, :backup, opening) =>
      "{@names[gate]} sticks at {opening} cm on its backup drive too."
    :went_silent(gate, span) =>
      "{@names[gate]}'s sensor is silent. It may be anywhere from {span.low} to {span.high} cm."
    :heard_again(gate, opening) => "{@names[gate]}'s sensor is back, and reports {opening} cm."
    :stage_ended(number, openings) => @row("Stage {number} done:", openings)
    :replanned(lowest_openings) =>
      @row("New plan, to:", lowest_openings.map(widest_cm => Column { widest_cm }))
  }
}

fn Printer.row(self, title: Str, openings: [Column]) -> Text {
  var line = title.pad_end(15)
  for column in openings {
    line.add("{column.widest_cm}".pad_start(@column_width))
    line.add(column.mark.symbol)
  }

  line.trim_end()
}
