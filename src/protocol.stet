// Parses a line into a request. README.md lists them.
import ./refusal { Refusal }
import ./setup { Microns, Name }

pub type Request = command(Command) | query(Query) | watch(Topic)
pub type Query = rack | suspects | gauges

// Whose notices a client wants.
pub type Topic = gauges | machinists | stations | station(Name)

// The requests that change something.
pub type Command =
  // A broken gauge can send anything, and that has to fail it. The size is none if it isn't an Int.
  | check(gauge: Name, size: Int?)
  | measure(gauge: Name, serial: Name, size: Microns)
  | remeasure(gauge: Name, serial: Name, size: Microns)
  | remove(serial: Name)
  | restock(serial: Name)
  | ready(station: Name)
  | away(station: Name)
  | give_back(station: Name, set: Int)
  | failed(station: Name, set: Int)
  | built(station: Name, set: Int)
  | passed(gearbox: Int)
  | stripped(gearbox: Int)

pub fn parse(line: [u8]) -> Request {
  text = line.utf8() else fail Refusal.unknown
  match text.words().list()[..] {
    ["CHECK", gauge, size] => :command(:check(name(gauge), size.to_int()))
    ["CHECK", gauge, ..] => :command(:check(name(gauge), none))
    ["MEASURE", gauge, serial, size] => :command(:measure(name(gauge), name(serial), microns(size)))
    ["REMEASURE", gauge, serial, size] =>
      :command(:remeasure(name(gauge), name(serial), microns(size)))
    ["REMOVE", serial] => :command(:remove(name(serial)))
    ["RESTOCK", serial] => :command(:restock(name(serial)))
    ["READY", station] => :command(:ready(name(station)))
    ["AWAY", station] => :command(:away(name(station)))
    ["RETURN", station, set] => :command(:give_back(name(station), number(set)))
    ["FAILED", station, set] => :command(:failed(name(station), number(set)))
    ["BUILT", station, set] => :command(:built(name(station), number(set)))
    ["PASSED", gearbox] => :command(:passed(number(gearbox)))
    ["STRIPPED", gearbox] => :command(:stripped(number(gearbox)))
    ["RACK"] => :query(:rack)
    ["SUSPECTS"] => :query(:suspects)
    ["GAUGES"] => :query(:gauges)
    ["WATCH", "gauges"] => :watch(:gauges)
    ["WATCH", "machinists"] => :watch(:machinists)
    ["WATCH", "stations"] => :watch(:stations)
    [verb, ..] if is_verb(verb) => fail Refusal.bad
    else => fail Refusal.unknown
  }
}

fn is_verb(word: Str) -> Bool {
  word is "CHECK" | "MEASURE" | "REMEASURE" | "REMOVE" | "RESTOCK" | "READY" | "AWAY" | "RETURN"
    | "FAILED" | "BUILT" | "PASSED" | "STRIPPED" | "RACK" | "SUSPECTS" | "GAUGES" | "WATCH"
}

fn name(word: Str) -> Name { Name.of(word) else fail Refusal.bad }
fn number(word: Str) -> Int { word.parse_digits(10) else fail Refusal.bad }
fn microns(word: Str) -> Microns { Microns.of(number(word)) else fail Refusal.bad }
