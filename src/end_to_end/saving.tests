// How `map` replaces its files when something fails, or another run or a signal gets in its way.
import unix
import server/scenarios { check_concurrent, read_file, run_command, write_file }
import ../main { refusal, with_study }
import ../maps { MapFile }
import ./studies { header, town }

fn maps_in(folder: Str) -> List<List<u8>> {
  MapFile.all.map(
    file => scenarios.read_file_bytes("{folder}/{file.file_name}")
      else panic("no map is ever missing")
  )
}

test "maps that can't be written exit with 3, and no table" with scenarios {
  with_study(town(), () => {
    write_file("out", "a file")
    result = run_command("map town -o out")
    expect (result.exit_code, result.stdout) == (3, "")
  })
}

test "a mistake that's only found while the maps are written leaves none of them" with scenarios {
  with_study(town(), () => {
    expect run_command("map town -o old").exit_code == 0
    before = read_file("old/level.asc")
    write_file("blocked", "a file")
    write_file("town/rail/n.asc", header + "1 1 1 1 1 x")
    expect run_command("map town -o {each("old", "new", "blocked")}")
      == refusal(`rail/n.asc: row 2, column 3 is "x", but must be a level from -200 to 200 dB`)
    expect read_file("old/level.asc") == before
    expect read_file("new/level.asc") is none
  })
}

test "two runs at once never leave a mix of their maps" with scenarios {
  set_time_limit(120s)
  with_study(
    town(),
    () => check_concurrent("map town -o out", "map town -o out --proposal Barrier"),
  )
}

test "whatever fails, each map is a whole one, and a run that succeeds replaces them all"
    with scenarios {
  set_time_limit(120s)
  with_study(town(), () => {
    expect run_command("map town -o out").exit_code == 0
    finished = run_command("map town -o new --proposal Barrier")
    (before, after) = (maps_in("out"), maps_in("new"))
    result = simulate(() => run_command("map town -o out --proposal Barrier"))
    for at, file in maps_in("out") { expect file == before[at] or file == after[at] }
    if result.exit_code == 0 {
      expect (result.stdout, maps_in("out")) == (finished.stdout, after)
    }
  })
}

// Each sync takes a second, and the signal comes during each in turn.
test "one signal ends a run promptly, with the maps all old or all new" with scenarios {
  set_time_limit(120s)
  (kind, code) = each((unix.SignalKind.int, 130), (:term, 143), (:hup, 129))
  with_study(town(), () => {
    expect run_command("map town -o new --proposal Barrier").exit_code == 0
    expect run_command("map town -o out").exit_code == 0
    (before, after) = (maps_in("out"), maps_in("new"))
    scenarios.set_disk_fault(:slow(1s))
    for seconds in 0..100 {
      running = scenarios.start_command("map town -o out --proposal Barrier")
      if running.wait_for_exit(1s * seconds + 500ms) is some(finished) {
        expect (finished, maps_in("out")) == (0, after)
        return
      }

      running.signal(kind)
      expect running.wait_for_exit(1s) == code
      expect maps_in("out") == before or maps_in("out") == after
      for at, file in MapFile.all { write_file("out/{file.file_name}", before[at]) }
    }

    panic("a run that's left alone finishes")
  })
}
