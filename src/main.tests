// The main_*.tests files use this to run the real main on a simulated machine.
import server/scenarios { CommandResult, run_command }

// Runs the command on a household's file and its sheets, in which `;` stands for the end of a line.
// For a mend, `saved` is in saved.txt.
pub fn run(house: Str, sheets: [Str], options: Str = "", saved: Str = "") -> CommandResult {
  var files: List<(Text, Text)> = [("house", house.replace(";", "\n"))]
  for at, sheet in sheets { files.push(("sheet{at}", sheet.replace(";", "\n"))) }
  command = "{files.map(file => file.0).join(" ")} {options}"
  files.push(("saved.txt", saved))
  var result: CommandResult? = none
  scenarios.run(
    main,
    autostart: false,
    files: files.map(file => (file.0[..], file.1.bytes)),
    () => { result = run_command(command) },
  )

  result else panic("the scene has run")
}
