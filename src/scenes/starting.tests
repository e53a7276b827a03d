// Starting the server, and taking over an earlier release's data.
import io
import sim
import server/rules
import server/saved_state
import server/scenarios { checkpoint, power_loss, send_sigterm, start }
import ../fixtures
import ../main
import ../state { database }
import ./harness { ok, send, server_settings, sign_in, sign_in_and_send, with_server }
import ./shirt { ask, set_shirt, shirt_chart, stock }

with scenarios

test "the server starts on the fewest cores and on the most" {
  with_server(settings: ["STET_CORES={each(1, 255, 256)}"], () => {
    expect send("seller", set_shirt) == ok
    expect ask() == "suggested M chart"
  })
}

test "a second server on the same folder exits with 3, and the first carries on" {
  with_server(() => {
    expect send("seller", set_shirt) == ok
    expect scenarios.run_command("--listen 127.0.0.1:8091").exit_code == 3
    expect send("seller", stock("L", true)) == ok
    expect ask(1_060) == "sold_out L chart"
  })
}

// Starts a server that has been stopped. Returns its exit code, or none if it's running.
fn try_to_start(settings: [Text] = []) -> Int? {
  since = checkpoint()
  start(settings)
  since.exit_codes().first()
}

test "with DATA_THERE, it only starts on a folder that has data" {
  scenarios.run(main.main, autostart: false, settings: server_settings(), () => {
    io.make_folders("data")
    expect try_to_start(["DATA_THERE=1"]) == 2
    expect io.list_names("data").is_empty()

    start(["DATA_THERE=0"])
    expect sign_in_and_send("seller", set_shirt) == "{ok}\n{ok}"
    send_sigterm()
    start(["DATA_THERE=1"])
    expect ask() == "suggested M chart"
  })
}

// Unless the folder has an earlier release's store, each start first saves the one that OLD_STORE
// names. By default, five buyers found its shirt small, and the L is sold out.
fn upgraded_main() -> u8 {
  save_old_store(Env.get("OLD_STORE") else "small_shirt") catch _ { return 1 }
  main.main()
}

type OldStore = absent | empty | new_shirt | small_shirt

fn save_old_store(name: Str) {
  kind = OldStore.from_name(name) else panic("OLD_STORE names no store")
  if kind is :absent or io.exists("data/state.0") { return }
  with saved_state.Store = database.open_in("data") {
    database.upkeep().run(() => database.change(rules.no_caller(), (state, _) => {
      if kind is not :empty { state.set_chart("shirt", shirt_chart) }
      if kind is :small_shirt {
        state.set_stock("shirt", "L", true)
        for i in 0..5 {
          _ = state.record(fixtures.report("buyer-{i}", "M", :too_small))
        }
      }
    }))

    database.close()
  }
}

test "what an earlier release saved is taken over, and only once" {
  scenarios.run(upgraded_main, settings: server_settings(), () => {
    expect ask() == "sold_out L buyers"
    expect send("seller", "{sign_in}\n{stock("L", false)}") == "{ok}\n{ok}"
    power_loss()
    start([])
    expect ask(connection: "after") == "suggested L buyers"
  })
}

const journal_files: List<Text> = ["data/shop.0", "data/shop.1", "data/shop.end"]
const old_store_files: List<Text> = ["data/state.0", "data/state.1", "data/state.end"]

// Returns the files that were there.
fn move_away(paths: [Text]) -> List<(Text, List<u8>)> {
  files = paths.filter_map(path => some((copy path, try scenarios.read_file_bytes(path))))
  for (path, _) in files { scenarios.remove_file(path) }
  files
}

test "a crash while an earlier release's data is taken over loses none of it" {
  scenarios.run(upgraded_main, settings: server_settings(), () => {
    send_sigterm()
    _ = move_away(journal_files + ["data/served"])
    simulate(() => start([]))
    power_loss()
    start([])
    expect ask() == "sold_out L buyers"
  })
}

fn put_back(files: [(Text, List<u8>)]) {
  for (path, contents) in files { scenarios.write_file(path, contents) }
}

test "once it has served from the journal, it won't start on an earlier release's data alone" {
  scenarios.run(upgraded_main, settings: server_settings(), () => {
    expect sign_in_and_send("seller", stock("M", true)) == "{ok}\n{ok}"
    send_sigterm()
    journal = move_away(journal_files)
    for setting in ["DATA_THERE=0", "DATA_THERE=1", "DATA_THERE=0"] {
      since = checkpoint()
      start([setting])
      expect since.exit_codes() == [4] and since.was_logged("the journal is missing")
    }

    put_back(journal)
    start([])
    expect ask(900) == "sold_out M buyers"
  })
}

// If the old store is removed, `upgraded_main` saves it again, as if it were restored from a
// backup.
test "whichever files are lost or emptied, old data never replaces a confirmed change" (_seed: u8) {
  scenarios.run(upgraded_main, settings: server_settings(), () => {
    expect sign_in_and_send("seller", stock("M", true)) == "{ok}\n{ok}"
    for turn in 0..3 {
      match Sim.below(3) {
        0 => send_sigterm()
        1 => scenarios.kill()
        else => power_loss()
      }

      if Sim.below(3) == 0 { _ = move_away(old_store_files) }

      lost = move_away(journal_files.filter(_ => Sim.below(3) <= turn))
      if Sim.below(2) == 0 {
        for (path, _) in lost { scenarios.write_file(path, "") }
      }

      since = checkpoint()
      start([])
      if not lost.is_empty() and since.exit_codes() == [4] { return }
      expect ask(900, connection: "page-{turn}") == "sold_out M buyers"
    }
  })
}

test "old data that's added after a start is refused until `served` is deleted" {
  scenarios.run(upgraded_main, settings: server_settings(["OLD_STORE=absent"]), () => {
    send_sigterm()
    expect try_to_start(["OLD_STORE=new_shirt"]) == 4
    scenarios.remove_file("data/served")
    start([])
    expect ask(1_060) == "suggested L chart"
  })
}

test "a journal that took over an empty store isn't missing, and can take over another" {
  scenarios.run(upgraded_main, settings: server_settings(["OLD_STORE=empty"]), () => {
    send_sigterm()
    _ = move_away(old_store_files)
    start(["OLD_STORE=new_shirt"])
    expect ask() == "unknown_garment"

    send_sigterm()
    scenarios.remove_file("data/served")
    start([])
    expect ask(connection: "after") == "suggested M chart"
  })
}

test "a journal that has changes is used even if `served` is deleted" {
  scenarios.run(upgraded_main, settings: server_settings(), () => {
    expect sign_in_and_send("seller", stock("M", true)) == "{ok}\n{ok}"
    send_sigterm()
    scenarios.remove_file("data/served")
    start([])
    expect ask(900) == "sold_out M buyers"
  })
}
