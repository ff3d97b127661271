// A data folder in which a byte has been altered.
import sim
import server/scenarios {
  checkpoint, close, main_host, program_is_running, send_sigterm, start, wait, write_bytes,
}
import ../main { ask, converse, with_example_line }

with scenarios

const tail: Str = "-and-more-so-that-its-table-fills-sooner"

// Leaves enough records of every kind in a table file that a start doesn't read them all. Returns
// the stopped worker's files.
fn files_after_long_use() -> Map<Text, List<u8>> {
  for n in 1..=200 {
    requests = [
      "READY east",
      "BUILT east {n}",
      "MEASURE bore r{n}{tail} 62000",
      "REMOVE r{n}{tail}",
      "REMEASURE bore x{n}{tail} 62000",
      "MEASURE bore h{n + 1} 62000",
      "MEASURE length s{n + 1} 59960",
      "MEASURE shim p{n + 1} 1980",
    ]
    _ = ask("before", requests.join("\n"))
  }

  converse("checker", [("CHECK shim 1", "OK failed"), ("REMOVE h201", "OK")])
  wait(9h)  // The store moves its rows to table files three times a day.
  send_sigterm()
  main_host().edit_disk(disk => copy disk.files)
}

// A request for each way to meet a record on disk, and its reply. None depends on an earlier one.
const record_readers: List<(Text, Text)> = [
  ("RESTOCK h50", "ERR built"),
  ("MEASURE length s100 59960", "ERR built"),
  ("BUILT east 100", "OK suspect"),
  ("PASSED 101", "OK"),
  ("STRIPPED 102", "OK"),
  ("REMEASURE bore r50{tail} 62040", "ERR no_part"),
  ("REMEASURE bore x50{tail} 62000", "ERR no_part"),
  ("RESTOCK r51{tail}", "OK r51{tail}@H1"),
]

fn listings() -> List<Text> {
  ["RACK", "GAUGES", "SUSPECTS"].map(query => ask("lister", query))
}

// Returns whether the request was turned down for damage.
fn meets_damage(request: Str, answer: Str) -> Bool {
  before = listings()
  since = checkpoint()
  reply = write_bytes(request, "{request}\n", 10s)
  close(request)
  if reply.bytes() != "ERR damaged\n" {
    expect (request, reply.bytes().utf8_lossy()) == (request, "{answer}\n")
    return false
  }

  expect reply.is_closed() and since.was_logged("the data folder is damaged")
  expect listings() == before
  true
}

test "whichever byte is damaged, a request is carried out, or gets ERR damaged and does nothing" {
  set_time_limit(120s)
  sim.allow_panics(1_000)  // That's how the store stops a read of a damaged record.
  with_example_line(() => {
    files = files_after_long_use()
    path = files.keys().first_where(name => name.ends_with(".table")) else panic("no table file")
    var seen = Set<Text>()
    for at in 0..files[path].size by 200 {
      main_host().edit_disk(disk => {
        disk.files = files
        disk.files[path][at] ^= 0xff
      })

      since = checkpoint()
      start([])
      if not program_is_running() {
        expect since.exit_codes() == [4]
        seen.add("the start")
        continue
      }

      for (request, answer) in record_readers {
        if meets_damage(request, answer) { seen.add(request) }
      }

      // No damage keeps a gauge from being checked, or from failing.
      converse("after", [
        ("CHECK shim 2000", "OK good"),
        ("CHECK shim 1", "OK failed"),
        ("CHECK bore 1", "OK failed"),
      ])
      for connection in ["lister", "after"] { close(connection) }
      send_sigterm()
    }

    expect seen == Set.of(record_readers.map(((request, _)) => request) + ["the start"])
  })
}
