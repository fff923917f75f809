// Parses a line into a request. Every number's range is checked here, where it comes in.
import ./refusal { Refusal }
import ./units { Flow, Tenths }

pub type Request = query(Query) | command(Command)

// A query only reads the instrument.
pub type Query = status

pub type Command = start_pump | stop_pump | set_flow(Flow)

pub fn parse(line: [u8]) -> Request {
  words = (line.utf8() else fail Refusal.unknown).words().list()
  verb = words.first() else fail Refusal.unknown
  arguments = words[1..]
  match verb {
    "STATUS" => without(arguments, :query(:status))
    "PUMP" => match only(arguments) {
      "ON" => :command(:start_pump)
      "OFF" => :command(:stop_pump)
      else => fail Refusal.syntax
    }
    "FLOW" => :command(:set_flow(in_range(Flow.of(number<Tenths>(only(arguments))))))
    else => fail Refusal.unknown
  }
}

fn without(arguments: [Str], take request: Request) -> Request {
  if not arguments.is_empty() { fail Refusal.syntax }
  request
}

fn only(arguments: [Str]) -> Str {
  [argument] = arguments else fail Refusal.syntax
  argument
}

// Reads a decimal as a count of its type's last place, so that "2.5" is 25 Tenths.
fn number<D: Decimal>(word: Str) -> Int { (D.read(word) else fail Refusal.syntax).units }

fn in_range<T>(take value: T?) -> T { value else fail Refusal.range }
