// Files that were typed or pasted by hand: stray separators, ditto marks, invisible marks and white
// space.
import random
import server/scenarios { CommandResult }
import ../paperwork { shift_header, volunteer_header }
import ./running { Files, csv_header, deliveries_and_kitchen, files, refusal }

with scenarios

const joined_rows = "a lone quote may have joined rows, since a quoted cell "
  + "begins and ends with a comma or a line break"

// Unicode's white space, written out apart from the code's. The line breaks come last.
const spaces = "\t \u{a0}\u{1680}\u{2000}\u{2001}\u{2002}\u{2003}\u{2004}\u{2005}\u{2006}\u{2007}"
  + "\u{2008}\u{2009}\u{200a}\u{202f}\u{205f}\u{3000}"

const line_breaks = "\n\r\u{b}\u{c}\u{85}\u{2028}\u{2029}"

// Puts a run of these characters in place of each space, with an invisible mark here and there.
fn respaced(name: Str, choices: Str, edit rng: random.Rng) -> Text {
  chars = choices.char_list()
  var text = ""
  for index, word in name.split(' ').list() {
    for _ in 0..if index == 0 { 0 } else { 1 + rng.below(3) } {
      text.push_char(chars[rng.below(chars.size)])
      if rng.chance(0.2) { text.add("\u{200b}") }
    }

    text.add(word)
  }

  text
}

test "skills that are separated by a comma or a line break are refused" {
  complaint = "has a comma or a line break, but skills are separated by semicolons"
  expect files(
    deliveries_and_kitchen,
    "Ann,\"van, cook\",always,,,Deliveries=5\nBo,van; cook,always,,,Kitchen=3\n",
  ).run() == refusal("volunteers.csv: line 2: skills: \"van, cook\" {complaint}")

  food_van = "Food van,2027-03-06 09:00,13:00,\"van\ncook\",1,1\n"
  expect files(food_van, "Ann,van; cook,always,,,\n").run()
    == refusal("shifts.csv: line 2: skills: \"van\\x0acook\" {complaint}")
}

test "a pair of ditto marks is refused, in either file" {
  shifts = """
    Kitchen,2027-03-06 09:00,13:00,,1,1,Bring boots
    Garden,2027-03-07 09:00,13:00,,1,1,"
    Door,2027-03-08 09:00,13:00,,1,1,"

    """
  expect files(shifts, "Ann,,always,,,\n", extra_column: "notes").run()
    == refusal("shifts.csv: line 3: {joined_rows}")

  with_towns = Files {
    shifts: "{shift_header}\nDoor,2027-03-06 09:00,13:00,,2,2\n",
    volunteers: "name,town,skills,available,max_shifts,max_hours,preferences\r\n"
      + "Ann,Leeds,,always,,,Door=1\r\nBo,\" ,,never,,,\r\nCy,\",,always,,,Door=5\r\n",
  }

  expect with_towns.run() == refusal("volunteers.csv: line 3: {joined_rows}")
}

test "notes of several lines, and a quoted ditto mark, are still read" {
  shifts = "Kitchen,2027-03-06 09:00,13:00,,1,1,"
    + "\"Bring boots, gloves, a hat, a coat, lunch, tea, a mug,\nand a torch,\n\"\n"
    + "Garden,2027-03-07 09:00,13:00,,1,1,\"\"\"\"\n"
  people = "{volunteer_header},notes\n"
    + "Ann,,always,,,Kitchen=3,\"\nHas a key\n\"\nBo,,always,,,Garden=2,\", or ask Ann,\"\n"
  stdout = """
    This is the fairest roster.

    Shift    When                           Needs  Volunteers
    Kitchen  Sat 2027-03-06 09:00 to 13:00  1      Ann
    Garden   Sun 2027-03-07 09:00 to 13:00  1      Bo

    Volunteer  Satisfaction  Hours  Shifts
    Bo                    2   4:00  Garden
    Ann                   3   4:00  Kitchen

    """
  expect Files { shifts: "{shift_header},notes\n{shifts}", volunteers: people }.run()
    == CommandResult { stdout }
}

test "an invisible mark doesn't make a second Ann, or a name" {
  expect files(
    deliveries_and_kitchen,
    "Ann,van; cook,always,,,\nAnn \u{200e},van; cook,always,,,\n",
  ).run() == refusal(`volunteers.csv: line 3: name: "Ann" is already on line 2`)

  expect files(deliveries_and_kitchen, "\u{200e},van; cook,always,,,\n").run()
    == refusal("volunteers.csv: line 2: the name is blank")
}

test "invisible marks don't cost anyone a skill, a day or a score" {
  ann =
    "\u{202a}Ann\u{202c},van\u{200e}; cook,\u{200e}2027-\u{200e}03-\u{200e}06,,,Deliv\u{ad}eries=5"
  stdout = """
    This is the fairest roster.

    Shift       When                           Needs  Volunteers
    Deliveries  Sat 2027-03-06 09:00 to 13:00  1      Ann
    Kitchen     Sun 2027-03-07 09:00 to 13:00  1      Bo

    Volunteer  Satisfaction  Hours  Shifts
    Bo                    3   4:00  Kitchen
    Ann                   5   4:00  Deliveries

    """
  expect files(deliveries_and_kitchen, "{ann}\nBo,van; co\u{200b}ok,always,,,Kitchen=3\n").run()
    == CommandResult { stdout }
}

test "other white space doesn't make a second Ann Lee, or a second front desk" {
  door = "Door,2027-03-06 09:00,13:00,,2,2\n"
  desks = "Front desk,2027-03-06 09:00,13:00,,1,1\n"
    + "Front \u{200b}\tdesk,2027-03-07 09:00,13:00,,1,1\n"
  expect files(door, "Ann Lee,,always,,,\nAnn\u{a0}Lee,,always,,,\n").run()
    == refusal("volunteers.csv: line 3: name: \"Ann\u{a0}Lee\" is already on line 2")
  expect files(desks, "Ann,,always,,,\n").run()
    == refusal("shifts.csv: line 3: name: \"Front \tdesk\" is already on line 2")
}

test "a run of white space matches one space, and is printed as one, except in the CSV" {
  shifts = "\"Front\r\ndesk\",2027-03-06 09:00,13:00,first aid,1,1\n"
    + "Car  park,2027-03-07 09:00,13:00,,1,1\n"
  people = "Ann\tLee,First\u{a0}aid,always,,,Front desk=3\nBo\u{a0}Day,,always,,,car\u{a0}park=2\n"
  stdout = """
    This is the fairest roster.

    Shift       When                           Needs  Volunteers
    Front desk  Sat 2027-03-06 09:00 to 13:00  1      Ann Lee
    Car park    Sun 2027-03-07 09:00 to 13:00  1      Bo Day

    Volunteer  Satisfaction  Hours  Shifts
    Bo Day                2   4:00  Car park
    Ann Lee               3   4:00  Front desk

    """
  rows = "\"Front\r\ndesk\",2027-03-06 09:00,2027-03-06 13:00,Ann\tLee\n"
    + "Car  park,2027-03-07 09:00,2027-03-07 13:00,Bo\u{a0}Day\n"
  expect files(shifts, people).run() == CommandResult { stdout }
  expect files(shifts, people).run("--csv") == CommandResult { stdout: csv_header + rows }
}

test "the kind and amount of white space between words changes no answer" (seed: u32) {
  var rng = random.new(seed)
  any_space = spaces + line_breaks
  shift = respaced("Old town hall", any_space, edit rng)
  scored = respaced("Old town hall", any_space, edit rng)
  person = respaced("Ann B Lee", any_space, edit rng)
  again = respaced("Ann B Lee", any_space, edit rng)
  needed = respaced("first aid kit", spaces, edit rng)
  offered = respaced("first aid kit", spaces, edit rng)

  // Between them, these print every table.
  for (options, counts) in [("", "1,1"), ("", "2,2"), ("--gaps", "2,2")] {
    row = "\"{shift}\",2027-03-06 09:00,13:00,{needed},{counts}\n"
    people = "\"{person}\",{offered},always,,,\"{scored}=3\"\nBo,{needed},never,,,\n"
    expect files(row, people).run(options)
      == files(
        "Old town hall,2027-03-06 09:00,13:00,first aid kit,{counts}\n",
        "Ann B Lee,first aid kit,always,,,Old town hall=3\nBo,first aid kit,never,,,\n",
      ).run(options)
  }

  for (shift_rows, people, complaint) in [
    ("\"{shift}\",,,,,\n\"{scored}\",,,,,", "", "is already on line 2"),
    ("", "\"{person}\",,always,,,\n\"{again}\",,always,,,", "is already on line 2"),
    (
      "Old town hall,2027-03-06 09:00,13:00,,1,1",
      "Bo,,always,,,\"{shift}=1;{scored}=2\"",
      "scores a shift a second time",
    ),
  ] {
    run = files(shift_rows, people).run()
    expect run.exit_code == 2 and run.stderr.ends_with("{complaint}\n")
  }

  // With no space at all, it's another name.
  expect files("", "\"{person}\",,always,,,\nAnnB Lee,,always,,,").run().exit_code == 0
}
