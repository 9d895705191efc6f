// Helpers for the tests that run whole commands, with the real main on a simulated machine.
import server/scenarios { CommandResult, run_command }
import ./main

// In the scene, `run_command` runs the program on a disk that has just these files.
pub fn with_files(files: [(Str, [u8])], scene: fn()) {
  scenarios.run(main.main, autostart: false, files: files, scene)
}

pub fn printed(text: Str) -> CommandResult { CommandResult { stdout: "{text}\n" } }

pub fn refused(exit_code: u8, message: Str) -> CommandResult {
  CommandResult { exit_code, stderr: "shared-language: {message}\n" }
}

pub fn warning(line: Int, district: Str, region: Str) -> Text {
  "shared-language: warning: regions file, line {line}: the census has no district called"
    + " \"{district}\", so \"{region}\" is counted without it\n"
}

// Every command has to refuse these rows, whether or not `-d` picks out the district.
pub fn expect_refused(rows: Str, district: Str, message: Str) {
  input = "district,languages,people\n{rows}"
  with_files([], () => {
    for command in ["chance", "compare", "between", "reach"] {
      for options in ["", "-d {district}"] {
        expect run_command("{command} - {options}", input: input) == refused(1, message)
      }
    }
  })
}
