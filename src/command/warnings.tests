// The warnings about skills that are in only one of the two files.
import random
import server/scenarios { CommandResult }
import ./running { deliveries_and_kitchen, files, refusal }

with scenarios

// Each of these is one skill, in the ways that it may be written.
const spellings = [
  ["van", "VAN", "Van"],
  ["café", "CAFÉ", "cafe\u{301}"],
  ["cafe", "Cafe", "CAFE"],
  ["first aid", "First Aid", "FIRST aid"],
  ["aid", "Aid", "AID"],
]

data Written { skill: Int, spelling: Text, line: Int }

// Draws the rows of a file, and says what they hold. `row` has NAME and SKILLS to fill in.
fn draw_rows(row: Str, edit rng: random.Rng) -> (Text, List<Written>) {
  var text = "", written = List<Written>()
  for index in 0..rng.below(4) {
    if rng.chance(0.3) { text.add("\n") }
    line = 2 + text.count("\n")
    skills = List.filled_by(rng.below(4), _ => {
      skill = rng.below(spellings.size)
      Written { skill, spelling: spellings[skill][rng.below(3)], line }
    })

    cell =
      skills.map(each => each.spelling[..]).join([";", " ; ", ";\n", "\u{200e};;"][rng.below(4)])
    text.add(row.replace("NAME", "n{index}").replace("SKILLS", "\"{cell}\"") + "\n")
    written += skills
  }

  (text, written)
}

fn warnings_for(file: Str, complaint: Str, here: [Written], there: [Written]) -> Text {
  var text = ""
  for at, first in here {
    if (here[..at] + there).any(other => other.skill == first.skill) { continue }
    text.add("fair-shifts: {file}: line {first.line}: warning: {complaint} \"{first.spelling}\"\n")
  }

  text
}

test "a misspelled skill gets a warning, and the roster is still printed" {
  stdout = """
    This is the fairest roster.

    Shift       When                           Needs  Volunteers
    Deliveries  Sat 2027-03-06 09:00 to 13:00  1      Bo
    Kitchen     Sun 2027-03-07 09:00 to 13:00  1      Bo

    Volunteer  Satisfaction  Hours  Shifts
    Ann                   0   0:00  -
    Bo                    3   8:00  Deliveries; Kitchen

    """
  stderr = "fair-shifts: volunteers.csv: line 2: warning: no shift needs the skill \"cok\"\n"
  expect files(
    deliveries_and_kitchen,
    "Ann,van; cok,always,,,Kitchen=5\nBo,\"Van;\nCook\",always,,,Deliveries=3\n",
  ).run() == CommandResult { stdout, stderr }
}

test "a skill that nobody has gets a warning too, and the shifts' come first" {
  stdout = """
    No roster exists. This shift can't be staffed, even on its own.

    Shift    When                           Needs  Qualified and available
    Kitchen  Sun 2027-03-07 09:00 to 13:00  1      -

    """
  stderr = """
    fair-shifts: shifts.csv: line 3: warning: no volunteer has the skill "cook"
    fair-shifts: volunteers.csv: line 2: warning: no shift needs the skill "cok"

    """
  expect files(deliveries_and_kitchen, "Ann,van; cok,always,,,Kitchen=5\n").run()
    == CommandResult { exit_code: 1, stdout, stderr }
}

test "a run that's refused prints its error and no warning" {
  expect files(deliveries_and_kitchen, "Ann,cok,always,,,\nBo,,always,-1,,\n").run()
    == refusal(`volunteers.csv: line 3: max_shifts: "-1" can't be negative`)
}

test "just the skills that are in one file get a warning, once each and in order" (seed: u32) {
  var rng = random.new(seed)
  for _ in 0..3 {
    headcounts = ["0,0", "0,1", "1,1"][rng.below(3)]
    available = ["always", "never"][rng.below(2)]
    (shift_rows, needed) = draw_rows("NAME,2027-03-06 09:00,10:00,SKILLS,{headcounts}", edit rng)
    (volunteer_rows, offered) = draw_rows("NAME,SKILLS,{available},,,", edit rng)
    expect files(shift_rows, volunteer_rows).run().stderr
      == warnings_for("shifts.csv", "no volunteer has the skill", needed, offered)
        + warnings_for("volunteers.csv", "no shift needs the skill", offered, needed)
  }
}
