// Why a request was refused. The client gets "ERR" and the case's name.
pub type Refusal =
  | unknown     // There's no such request.
  | bad         // Its arguments are malformed, out of range, or too many or too few.
  | no_gauge    // The setup has no such gauge.
  | in_rack     // The rack already has a part with that serial, and another reading.
  | built       // The part is in a gearbox.
  | no_part     // The rack has no such part, or for RESTOCK, no such part was removed.
  | no_set      // The station doesn't have that set.
  | no_gearbox  // There's no such gearbox.
  | in_set      // The part is at a station, or the station still has a set.
  | wrong_kind  // The gauge measures another kind of part.
  | unchecked   // The gauge has failed its last check, or has never had one.
  | full        // The part's bay has no empty place, or too many stations are waiting.
  | damaged     // A record that the request needs can't be read from the data folder.
