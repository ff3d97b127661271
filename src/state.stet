// Everything that's saved.
import server/saved_state
import server/store
import ./gearboxes { Gearboxes }
import ./rack { Rack }
import ./stations { Queue }

pub type State {
  pub rack: Rack = Rack(),
  pub stations: Queue = Queue(),
  pub gearboxes: Gearboxes = Gearboxes(),
  // Counts the commands that were accepted, so that a watcher can tell when to look again.
  pub revision: Int = 0,
}

pub State is store.Tables

pub State is saved_state.Stored {
  // The rules are claims on Rack, so none is left to check here.
  fn rules(_before: State, _after: State, edit _tx: saved_state.Tx) {}
}

pub const database = saved_state.Database<State>.new()

pub fn State.new() -> State { State {} }
