// Helpers that run the real main on a simulated machine. The tests that use them are in
// end_to_end/, with a file for each subject, and their studies are in end_to_end/studies.tests.
import server/scenarios { CommandResult, read_file, run_command, write_file }
import ./end_to_end/studies { town }

pub fn on_empty_machine(scene: fn()) { scenarios.run(main, autostart: false, scene) }

// Runs a scene on a machine that has the program and this study.
pub fn with_study(plan: studies.Study, scene: fn()) {
  files = plan.files()
  scenarios.run(
    main,
    autostart: false,
    files: files.map(((path, text)) => (path[..], text.bytes)),
    scene,
  )
}

// Adds a study in the middle of a scene, or writes it again.
pub fn write_study(plan: studies.Study) {
  for (path, text) in plan.files() { write_file(path, text) }
}

pub fn refusal(message: Str) -> CommandResult {
  CommandResult { exit_code: 1, stderr: "noisemap: {message}\n" }
}

pub fn wrong_option(message: Str) -> CommandResult {
  CommandResult { ..refusal(message), exit_code: 2 }
}

// The counts that `map` prints: three bands, lacking data and the total. The page has to agree.
pub fn mapped_counts(plan: studies.Study) -> List<Text> {
  write_study(studies.Study { ..plan, bands_db: [55, 65] })
  result = run_command("map {plan.folder} -o out")
  expect (result.exit_code, result.stderr) == (0, "")
  shown = result.stdout.lines()[1..].map(line => Text(line.words().last() else ""))
  page = read_file("out/maps.html") else panic("the page is written")
  for at, name in ["below 55 dB", "55 to under 65 dB", "65 dB or more", "lacking data"] {
    expect page.contains("{name}</td><td>{shown[at]}</td>")
  }

  shown
}

pub fn try_choosing(options: Str) -> CommandResult {
  run_command("choose street --below 55 {options}")
}

pub fn chosen(options: Str) -> Text {
  result = try_choosing(options)
  expect (result.exit_code, result.stderr) == (0, "")
  result.stdout
}

test "a wrong command line exits with 2" with scenarios {
  with_study(town(), () => {
    expect run_command(
      each(
        "",
        "map",
        "map town",
        "draw town",
        "rank town",
        "rank town --below loud",
        "rank town --below 201",
      )
    ).exit_code == 2
  })
}
