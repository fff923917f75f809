// Parses a line into a request. Every number's range is checked here, where it comes in.
import ./bands { Ingredient, Micrograms, Steepness }
import ./collector { Capacity, Rack, TubeCount }
import ./gradient { Gradient, Point }
import ./refusal { Refusal }
import ./units { Blend, Flow, Hundredths, PressureLimit, Tenths, Thousandths, Threshold, Ticks }

pub type Request = query(Query) | command(Command)

// A query only reads the instrument.
pub type Query = status | method | detector | trace(first: Size) | tubes | peaks

pub type Command =
  | start_pump
  | stop_pump
  | reset
  | set_flow(Flow)
  | set_limit(PressureLimit)
  | set_gradient(Gradient)
  | set_threshold(Threshold)
  | set_rack(Rack)
  | inject(List<Ingredient>)
  | stop_run
  | pause
  | resume
  | advance(Ticks)
  | set_zero
  | clear_zero

pub fn parse(line: [u8]) -> Request {
  words = (line.utf8() else fail Refusal.unknown).words().list()
  verb = words.first() else fail Refusal.unknown
  arguments = words[1..]
  match verb {
    "STATUS" => without(arguments, :query(:status))
    "METHOD" => without(arguments, :query(:method))
    "DETECTOR" => without(arguments, :query(:detector))
    "TRACE" => :query(:trace(in_range(Size.of(whole_number(only(arguments))))))
    "TUBES" => without(arguments, :query(:tubes))
    "PEAKS" => without(arguments, :query(:peaks))
    "PUMP" => match only(arguments) {
      "ON" => :command(:start_pump)
      "OFF" => :command(:stop_pump)
      else => fail Refusal.syntax
    }
    "RESET" => without(arguments, :command(:reset))
    "LIMIT" => :command(:set_limit(in_range(PressureLimit.of(number<Tenths>(only(arguments))))))
    "FLOW" => :command(:set_flow(in_range(Flow.of(number<Tenths>(only(arguments))))))
    "GRADIENT" => :command(:set_gradient(parse_gradient(arguments)))
    "THRESHOLD" =>
      :command(:set_threshold(in_range(Threshold.of(number<Thousandths>(only(arguments))))))
    "RACK" => :command(:set_rack(parse_rack(arguments)))
    "INJECT" => :command(:inject(arguments.map(word => parse_ingredient(word))))
    "STOP" => without(arguments, :command(:stop_run))
    "PAUSE" => without(arguments, :command(:pause))
    "RESUME" => without(arguments, :command(:resume))
    "ADVANCE" => :command(:advance(parse_minutes(only(arguments))))
    "ZERO" => match arguments {
      [] => :command(:set_zero)
      ["OFF"] => :command(:clear_zero)
      else => fail Refusal.syntax
    }
    else => fail Refusal.unknown
  }
}

fn parse_gradient(arguments: [Str]) -> Gradient {
  gradient.from_points(arguments.map(word => parse_point(word))) else fail Refusal.gradient
}

fn parse_point(word: Str) -> Point {
  [time, blend] = word.split(':').list() else fail Refusal.syntax
  Point { time: parse_minutes(time), blend: parse_percent(blend) }
}

fn parse_rack(arguments: [Str]) -> Rack {
  [tubes, capacity] = arguments else fail Refusal.syntax
  Rack {
    tubes: in_range(TubeCount.of(whole_number(tubes))),
    capacity: in_range(Capacity.of(number<Thousandths>(capacity))),
  }
}

fn parse_ingredient(word: Str) -> Ingredient {
  match word.split(':').list() {
    [amount, release] => Ingredient {
      amount: parse_amount(amount),
      release: parse_percent(release),
    }
    [amount, release, steepness] => Ingredient {
      amount: parse_amount(amount),
      release: parse_percent(release),
      steepness: in_range(Steepness.of(number<Tenths>(steepness))),
    }
    else => fail Refusal.syntax
  }
}

fn parse_amount(word: Str) -> Micrograms { in_range(Micrograms.of(whole_number(word))) }

fn parse_minutes(word: Str) -> Ticks { in_range(Ticks.of(number<Hundredths>(word))) }

fn parse_percent(word: Str) -> Blend {
  tenths = number<Tenths>(word)
  if not (0 <= tenths <= 1_000) { fail Refusal.range }
  tenths * units.one_percent / 10
}

fn without(arguments: [Str], take request: Request) -> Request {
  if not arguments.is_empty() { fail Refusal.syntax }
  request
}

fn only(arguments: [Str]) -> Str {
  [argument] = arguments else fail Refusal.syntax
  argument
}

// Reads a decimal as a count of its type's last place, so that "2.5" is 25 Tenths.
fn number<D: Decimal>(word: Str) -> Int { (D.read(word) else fail Refusal.syntax).units }

fn whole_number(word: Str) -> Int { word.to_int() else fail Refusal.syntax }

fn in_range<T>(take value: T?) -> T { value else fail Refusal.range }
