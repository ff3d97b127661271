// Parses a line into a request. README.md lists them.
import ./refusal { Refusal }
import ./setup { Microns, Name }

pub type Request = command(Command) | query(Query) | watch(Topic)
pub type Query = rack | suspects | gauges

// Whose notices a client wants.
pub type Topic = gauges | machinists | stations | station(Name)

// The requests that change something.
pub type Command =
  // A broken gauge can send anything, and that has to fail it. The size is none if it isn't an Int.
  | check(gauge: Name, size: Int?)
  | measure(gauge: Name, serial: Name, size: Microns)
  | remeasure(gauge: Name, serial: Name, size: Microns)
  | remove(serial: Name)
  | restock(serial: Name)
  | ready(station: Name)
  | away(station: Name)
  | give_back(station: Name, set: Int)
  | failed(station: Name, set: Int)
  | built(station: Name, set: Int)
  | passed(gearbox: Int)
  | stripped(gearbox: Int)

// A line that doesn't begin with one of these verbs is `unknown`, and any other fault is `bad`.
pub fn parse(line: [u8]) -> Request {
  text = line.utf8() else fail Refusal.unknown
  words = text.words().list()
  verb = words.first() else fail Refusal.unknown
  rest = words[1..]
  match verb {
    "CHECK" => :command(check(rest))
    "MEASURE" => :command(reading(rest, (gauge, serial, size) => :measure(gauge, serial, size)))
    "REMEASURE" => :command(reading(rest, (gauge, serial, size) => :remeasure(gauge, serial, size)))
    "REMOVE" => :command(:remove(name(only(rest))))
    "RESTOCK" => :command(:restock(name(only(rest))))
    "READY" => :command(:ready(name(only(rest))))
    "AWAY" => :command(:away(name(only(rest))))
    "RETURN" => :command(report(rest, (station, set) => :give_back(station, set)))
    "FAILED" => :command(report(rest, (station, set) => :failed(station, set)))
    "BUILT" => :command(report(rest, (station, set) => :built(station, set)))
    "PASSED" => :command(:passed(number(only(rest))))
    "STRIPPED" => :command(:stripped(number(only(rest))))
    "RACK" => query(rest, :rack)
    "SUSPECTS" => query(rest, :suspects)
    "GAUGES" => query(rest, :gauges)
    "WATCH" => :watch(topic(only(rest)))
    else => fail Refusal.unknown
  }
}

fn check(words: [Str]) -> Command {
  match words {
    [gauge, size] => :check(name(gauge), size.to_int())
    [gauge, ..] => :check(name(gauge), none)
    [] => fail Refusal.bad
  }
}

fn reading(words: [Str], command: fn(take Name, take Name, Microns) -> Command) -> Command {
  [gauge, serial, size] = words else fail Refusal.bad
  command(name(gauge), name(serial), microns(size))
}

fn report(words: [Str], command: fn(take Name, Int) -> Command) -> Command {
  [station, set] = words else fail Refusal.bad
  command(name(station), number(set))
}

fn query(words: [Str], asked: Query) -> Request {
  if not words.is_empty() { fail Refusal.bad }
  :query(asked)
}

fn only(words: [Str]) -> Str {
  [word] = words else fail Refusal.bad
  word
}

fn topic(word: Str) -> Topic {
  match word {
    "gauges" => :gauges
    "machinists" => :machinists
    "stations" => :stations
    else => fail Refusal.bad
  }
}

fn name(word: Str) -> Name { Name.of(word) else fail Refusal.bad }
fn number(word: Str) -> Int { word.parse_digits(10) else fail Refusal.bad }
fn microns(word: Str) -> Microns { Microns.of(number(word)) else fail Refusal.bad }
