// Runs the real main on a simulated machine, for main.tests and the tests in this folder.
import random
import server/scenarios { CommandResult, run_command, write_file }
import ../main
import ../paperwork { shift_header, volunteer_header }
import ../problem { Problem }

// All that shifts.csv and volunteers.csv hold.
pub data Files { shifts: Text, volunteers: Text }

const example_shifts: Str = embed "../../example/shifts.csv"
const example_volunteers: Str = embed "../../example/volunteers.csv"

pub const example = Files { shifts: example_shifts, volunteers: example_volunteers }

pub const csv_header = "shift,start,end,volunteer\n"

pub const deliveries_and_kitchen = """
  Deliveries,2027-03-06 09:00,13:00,van,1,1
  Kitchen,2027-03-07 09:00,13:00,cook,1,1
  """

// Puts these rows below the usual headers. The shifts may have one more column.
pub fn files(shift_rows: Str, volunteer_rows: Str, extra_column: Str? = none) -> Files {
  extra = if extra_column is some(name) { ",{name}" } else { "" }
  Files {
    shifts: "{shift_header}{extra}\n{shift_rows}",
    volunteers: "{volunteer_header}\n{volunteer_rows}",
  }
}

pub fn files_for(asked: Problem, edit rng: random.Rng, has_priorities: Bool = false) -> Files {
  Files {
    shifts: paperwork.shifts_file(asked, has_priorities),
    volunteers: paperwork.volunteers_file(asked, edit rng),
  }
}

// With no zone, it uses the machine's.
pub fn Files.run(
  self,
  options: Str = "",
  rest: Duration = 8h,
  zone: Str? = "UTC",
) -> CommandResult {
  zone_option = if zone is some(name) { "--zone {name}" } else { "" }
  var ran = CommandResult {}
  @on_machine(() => {
    ran = run_command("shifts.csv volunteers.csv --rest {rest} {zone_option} {options}")
  })

  ran
}

// Plays a scene on a new machine that has just these files.
pub fn Files.on_machine(self, scene: fn()) {
  scenarios.run(main.main, autostart: false, () => {
    @write()
    scene()
  })
}

pub fn Files.write(self) {
  write_file("shifts.csv", @shifts)
  write_file("volunteers.csv", @volunteers)
}

pub fn refusal(message: Str) -> CommandResult {
  CommandResult { exit_code: 2, stderr: "fair-shifts: {message}\n" }
}
