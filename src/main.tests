// These tests run the real main on a simulated machine. Time is simulated too.
import sim
import extra/tui
import server/scenarios {
  HostProcess, becomes_true, main_host, read_file, run_command, start_command, wait, write_file,
}
import ./guest
import ./plan { Plan }
import ./samples { hall_of, plan_in, round }

// Leaves the cursor clear of the table that was last put down.
const aside = "\x1b[1;2C"

fn screen(program: HostProcess) -> Text {
  var pane = tui.Pane.new(80, 24, 0)
  _ = pane.push(program.terminal_output().bytes)
  pane.frame(0).text()
}

// Types the keys, and waits for the screen to show the text.
fn press(program: HostProcess, keys: Str, expected: Str) {
  program.type_text(keys)
  expect becomes_true(2s, () => screen(program).contains(expected))
}

fn start(arguments: Str = "plan.json") -> HostProcess {
  program = start_command(arguments, has_terminal: true)
  press(program, "", "Hall")
  program
}

fn saved() -> Plan {
  plan_file.decode(read_file("plan.json") else panic("nothing was saved"))
}

test "the plan is saved however the program ends, and reopens" with scenarios {
  scenarios.run(main, autostart: false, () => {
    program = start()
    press(program, "r\r", "Table 1")
    match each(0..4) {
      0 => {
        program.type_text("q")
        expect program.wait_for_exit(1s) == 0
      }
      1 => {
        program.type_text("\x03")
        expect program.wait_for_exit(1s) == 130
      }
      2 => program.signal(:term)
      else => {
        wait(1s)
        program.signal(:kill)
      }
    }

    wait(1s)
    press(start(), "", "Table 1")
  })
}

test "two copies don't overwrite each other's work" with scenarios {
  scenarios.run(main, autostart: false, () => {
    (first, second) = (start(), start())
    first.type_text("r\r")
    second.type_text("l\r")
    wait(3s)
    is_first_saved = saved().hall.pieces.values()[0].shape is :round(_)
    loser = if is_first_saved { second } else { first }
    press(loser, "", "NOT SAVED: another program has changed the file")

    before = read_file("plan.json")
    loser.type_text("q")
    expect loser.wait_for_exit(1s) == 1 and read_file("plan.json") == before
    name = loser.terminal_output().cut_text("printouts/").1?.cut_text(".json").0
      else panic("there's no copy")
    rescued = plan_file.decode(read_file("printouts/{name}.json") else panic("it's missing"))
    expect rescued.hall.pieces.size == 1 and rescued != saved()
  })
}

test "a full disk is reported, and the plan is saved once there's room" with scenarios {
  scenarios.run(main, autostart: false, () => {
    program = start()
    main_host().edit_disk(disk => disk.free_bytes = 0)
    press(program, "r\r", "NOT SAVED")
    main_host().edit_disk(disk => disk.free_bytes = 1_000_000)
    expect becomes_true(2s, () => not screen(program).contains("NOT SAVED"))
    expect saved().hall.pieces.size == 1
  })
}

test "whatever fails during a save, the file holds the old plan or the new one" with scenarios {
  scenarios.run(main, autostart: false, () => {
    press(start(), "r\rq", "")
    wait(1s)
    program = start()
    simulate(() => {
      program.type_text(aside + "r\r")
      wait(1s)
    })

    expect saved().hall.pieces.size is 1 | 2
  })
}

test "a file that isn't a plan is left alone" with scenarios {
  scenarios.run(main, autostart: false, () => {
    write_file("plan.json", "shopping list")
    outcome = run_command("plan.json")
    expect outcome.exit_code == 1 and outcome.stderr.contains("isn't a valid plan")
    expect read_file("plan.json") == "shopping list"
  })
}

test "a guest list isn't saved over a file that isn't a plan" with scenarios {
  scenarios.run(main, autostart: false, () => {
    contents = each("", "shopping list", plan_file.encode(plan_in(hall_of([])))[..200])
    write_file("plan.json", contents)
    write_file("list.csv", "First name,Last name\nEve,Poe\n")
    outcome = run_command("plan.json --guests list.csv --print guests")
    expect outcome.exit_code == 1 and outcome.stderr.contains("isn't a valid plan")
    expect read_file("plan.json") == contents
  })
}

test "a file that's spoiled while it's open is left alone" with scenarios {
  scenarios.run(main, autostart: false, () => {
    program = start()
    press(program, "r\r", "Table 1")
    wait(1s)
    write_file("plan.json", "shopping list")
    press(program, aside + "r\r", "NOT SAVED: another program has changed the file")
    program.type_text("q")
    expect program.wait_for_exit(1s) == 1 and read_file("plan.json") == "shopping list"
  })
}

test "a plan that can't be read isn't taken for a new one" with scenarios {
  scenarios.run(main, autostart: false, () => {
    write_file("plan.json", plan_file.encode(plan_in(hall_of([]))))
    main_host().edit_disk(disk => disk.denied.push("plan.json"))
    outcome = run_command("plan.json --print guests")
    expect outcome.exit_code == 1 and outcome.stderr.contains("can't read the plan")
  })
}

// A save can fail after it has replaced the file, and that mustn't look like another program's
// work.
test "once the disk works again, every change is saved" with scenarios {
  scenarios.run(main, autostart: false, () => {
    program = start()
    sim.set_max_delay(10ms)  // Otherwise the simulator can hold the save's timer up for seconds.
    simulate(only: [:error], () => {
      for keys in ["r\r", aside + "r\r"] {
        program.type_text(keys)
        wait(300ms)
      }
    })

    wait(1s)
    expect saved().hall.pieces.size == 2 and not screen(program).contains("NOT SAVED")
  })
}

test "an undo and a redo are saved" with scenarios {
  scenarios.run(main, autostart: false, () => {
    program = start()
    for (keys, pieces) in [("r\r", 1), ("z", 0), ("y", 1)] {
      program.type_text(keys)
      wait(1s)
      expect saved().hall.pieces.size == pieces
    }
  })
}

test "it says so if there's no terminal" with scenarios {
  scenarios.run(main, autostart: false, () => {
    outcome = run_command("plan.json")
    expect outcome.exit_code == 1 and outcome.stderr.contains("can't use the terminal")
  })
}

test "a plan that can't be saved anywhere is printed at the end" with scenarios {
  scenarios.run(main, autostart: false, () => {
    program = start()
    main_host().edit_disk(disk => disk.free_bytes = 0)
    press(program, "r\rp\r", "Not printed")
    program.type_text("q")
    expect program.wait_for_exit(1s) == 1 and program.terminal_output().contains(`"round": 8`)
  })
}

test "the p key writes the same sheets that --print prints" with scenarios {
  scenarios.run(main, autostart: false, () => {
    expect run_command("plan.json --print cards").exit_code == 1
    write_file("plan.json", plan_file.encode(plan_in(hall_of([round(3, 3)]))))
    program = start("plan.json --out sheets")
    press(program, " \rp", "T A B L E   1")
    press(program, "\x1b[C", "Abara, Dan ...")
    press(program, "\r", "Wrote the cards")
    wait(1s)
    for printout in Printout.all {
      printed = run_command("plan.json --print {printout.name}").stdout
      expect printed == printouts.text(saved(), printout)
      expect read_file("sheets/{printout.file_name}") == printed
    }
  })
}

test "a guest list is read whole, or not at all" with scenarios {
  scenarios.run(main, autostart: false, () => {
    write_file("list.csv", "First name,Last name,Keep apart\nAnn,Lee,Cat Moss\n")
    refused = run_command("plan.json --guests list.csv")
    expect refused.exit_code == 1 and refused.stderr.contains("line 2: Cat Moss isn't on the list.")
    expect read_file("plan.json") is none

    write_file("list.csv", "First name,Last name,Keep apart\nAnn,Lee,Cat Moss\nCat,Moss,\n")
    press(start("plan.json --guests list.csv"), "", "2 new guests")
    wait(1s)
    expect saved().feuds.size == 1
  })
}

test "a printout isn't written over the plan or the guest list" with scenarios {
  scenarios.run(main, autostart: false, () => {
    (plan_name, list_name) = each(("meal-counts.txt", "list.csv"), ("plan.json", "guest-list.txt"))
    list = "First name,Last name,Phone\nAnn,Lee,555\n"
    write_file(list_name, list)
    program = start("{plan_name} --guests {list_name} --out .")
    press(program, "", "Ignored column: Phone")
    wait(1s)
    before = read_file(plan_name)
    program.type_text("\rp\r")
    wait(1s)
    expect read_file(plan_name) == before and read_file(list_name) == list
    expect screen(program).contains("Not printed") and read_file("table-cards.txt") is none
  })
}

const example_list: Str = embed "../example-guests.csv"

// `stet test --thorough` also runs this with each file damaged.
test "the example list goes into a saved plan, and is printed" with scenarios {
  scenarios.run(main, autostart: false, () => {
    var plan = plan_in(hall_of([round(3, 3), samples.long(8, 3)]))
    samples.seat_at(edit plan, samples.ann, 7, 3)
    plan.set_feud(samples.ann, samples.cat, true)
    write_file("plan.json", plan_file.encode(plan))
    write_file("list.csv", example_list)
    printed = run_command("plan.json --guests list.csv --print guests").stdout
    expect printed.count("Not seated") == 21 and printed.count("Table 2") == 1
    expect saved().feuds.size == 4
  })
}

const readme: Str = embed "../README.md"

test "the first plan in README.md runs as it's shown" with scenarios {
  scenarios.run(main, autostart: false, () => {
    [_, hall, _, counts, ..] = readme.split_text("```\n").list() else panic("it has no example")
    five_right = "\x1b[C".repeat(5)
    write_file("example-guests.csv", example_list)
    program = start("wedding.json --guests example-guests.csv")
    press(program, "r\r{five_right}r\r{five_right}l+\rf", "Seated 18 of 18.")
    for line in hall.lines() { expect screen(program).contains(line) }
    program.type_text("q")
    expect program.wait_for_exit(1s) == 0
    expect run_command("wedding.json --print meals").stdout.starts_with(counts)
  })
}

// Ann is seated, and her meal was changed on the screen after the list was written.
fn write_plan_and_older_list() {
  var plan = Plan(hall_of([round(3, 3)]))
  samples.add_guest(edit plan, "Ann", "Lee", meal: "Nut-free")
  samples.add_guest(edit plan, "Bob", "Lee")
  samples.seat_at(edit plan, samples.ann, 2, 1)
  write_file("plan.json", plan_file.encode(plan))
  write_file(
    "list.csv",
    """
      First name,Last name,Meal,Keep apart
      Ann,Lee,Beef,Bob Lee
      Bob,Lee,Fish,Ann Lee
      Cat,Moss,,
      """,
  )
}

const older_list_report: Str = """
  Ann Lee: meal Nut-free -> Beef
  Bob Lee: meal (none) -> Fish
  Added Cat Moss
  Keep apart: Ann Lee and Bob Lee

  """

test "what a list changed is shown over the hall, and z undoes it all" with scenarios {
  scenarios.run(main, autostart: false, () => {
    write_plan_and_older_list()
    before = saved()
    program = start("plan.json --guests list.csv")
    for line in older_list_report.lines() { press(program, "", line) }
    program.type_text(each("\x1b", "\r"))
    wait(1s)
    expect not screen(program).contains("Added Cat Moss")
    expect saved().guests[samples.ann].details.meal == "Beef" and saved().seats == before.seats
    press(program, "z", "Undone.")
    wait(1s)
    expect saved() == before
  })
}

test "with --print, what a list changed goes to standard error" with scenarios {
  scenarios.run(main, autostart: false, () => {
    write_plan_and_older_list()
    for report in [older_list_report, ""] {
      outcome = run_command("plan.json --guests list.csv --print guests")
      expect outcome.exit_code == 0 and outcome.stderr == report
      expect outcome.stdout == printouts.text(saved(), :guests)
    }
  })
}

test "with no terminal, a list still isn't saved without its report" with scenarios {
  scenarios.run(main, autostart: false, () => {
    write_plan_and_older_list()
    outcome = run_command("plan.json --guests list.csv")
    expect outcome.exit_code == 1 and saved().guests.size == 3
    expect outcome.stderr.starts_with(older_list_report + "reception: can't use the terminal")
  })
}

// As it was saved before there were groups and reserved tables.
const older_plan: Str = """
  \{
    "width": 25, "depth": 15, "apart_cm": 300,
    "pieces": [\{"shape": \{"round": 8}, "x": 3, "y": 3, "heading": "east", "name": ""}],
    "guests": [
      \{
        "details": \{"first_name": "Ann", "last_name": "Lee", "household": "", "meal": "Beef"},
        "seat": \{"piece": 0, "slot": 0}
      }
    ],
    "keep_apart": []
  }
  """

test "an older plan gets a group from a list, and a blank cell leaves it" with scenarios {
  scenarios.run(main, autostart: false, () => {
    write_file("plan.json", older_plan)
    for (cell, report) in [
      ("University", "Ann Lee: meal Beef -> Fish\nAnn Lee: group (none) -> University\n"),
      ("", ""),
    ] {
      write_file("list.csv", "First name,Last name,Group,Meal\nAnn,Lee,{cell},Fish\n")
      outcome = run_command("plan.json --guests list.csv --print guests")
      expect outcome.exit_code == 0 and outcome.stderr == report
      expect saved().guests[samples.ann].details.group == "University"
    }

    expect saved().hall.pieces.values() == [round(3, 3)]
  })
}

// A row for a test to generate. There are few people, so that two lists often name the same ones.
data DrawnRow {
  person: Pick,
  spelling: Pick,
  household: Pick,
  meal: Pick,
  group: Pick,
  foes: [Pick; 2],
}

type Pick = Int where 0 <= it <= 3

const people: [Str; 4] = ["Ann", "Bob", "Cat", "Dan"]

fn one_row_each(rows: [DrawnRow]) -> List<DrawnRow> {
  rows.group_by(row => row.person).map((_, same) => same[0])
}

fn list_of(rows: [DrawnRow]) -> Text {
  var list = "First name,Last name,Household,Meal,Group,Keep apart\n"
  for row in rows {
    name = people[row.person] + [",Jo Lee", ",JO LEE", " Jo,Lee", " Jo Lee,"][row.spelling]
    household = ["", "Lees", "lees", "Poes"][row.household]
    meal = ["", "Beef", "beef", "Nut-free"][row.meal]
    group = ["", "Choir", "choir", "Work"][row.group]
    foes = listed_foes(rows, row).map(foe => "{people[foe]} Jo Lee").join(";")
    list.add("{name},{household},{meal},{group},{foes}\n")
  }

  list
}

fn listed_foes(rows: [DrawnRow], row: DrawnRow) -> List<Pick> {
  row.foes.filter(foe => foe != row.person and rows.any(other => other.person == foe))
}

fn id_of(plan: Plan, person: Pick) -> guest.GuestId {
  plan.guests.keys().first_where(id => plan.guests[id].name().starts_with(people[person]))
    else panic("they aren't in the plan")
}

// Carries out a report by hand, and expects each of its lines to change something. The order that
// the lines have to come in is that of the rows.
fn follow_report(edit plan: Plan, after: Plan, rows: [DrawnRow], report: Str) {
  var lines = report.lines().reversed()
  for row in rows {
    id = id_of(after, row.person)
    person = after.guests[id]
    if lines.last() == "Added {person.name()}" {
      expect not plan.guests.has(id)
      plan.put_guest(id, person)
      _ = lines.pop()
    }

    while lines.last()?.strip_prefix("{person.name()}: ") is some(change) {
      plan.put_guest(id, guest.Guest(followed(plan.guests[id], person, change)))
      _ = lines.pop()
    }
  }

  for row in rows {
    for foe in listed_foes(rows, row) {
      (a, b) = (id_of(after, row.person), id_of(after, foe))
      if plan.foes_of(a).has(b) { continue }
      expect lines.pop() == "Keep apart: {after.guests[a].name()} and {after.guests[b].name()}"
      plan.set_feud(a, b, true)
    }
  }

  expect lines == []
}

// A guest's details after a change such as "meal (none) -> Fish".
fn followed(before: guest.Guest, after: guest.Guest, change: Str) -> guest.Details {
  (field, some(values)) = change.replace("(none)", "").cut(' ') else panic("there are no values")
  (was, some(now)) = values.cut_text(" -> ") else panic("there's no arrow")
  expect was != now and change.words().count() >= 4

  var details = before.details
  match field {
    "meal" => expect replace(edit details.meal, now) == was
    "group" => expect replace(edit details.group, now) == was
    "household" => expect replace(edit details.household, now) == was
    "name" => {
      expect (was, now) == (before.name(), after.name())
        or (was, now) == (before.listed_name(), after.listed_name())
      (details.first_name, details.last_name) = (after.details.first_name, after.details.last_name)
    }
    else => panic("there's no such field")
  }

  details
}

test "a list changes all that its report says, and nothing else" (
  earlier: [DrawnRow; 4],
  later: List<DrawnRow>,
) with scenarios {
  scenarios.run(main, autostart: false, () => {
    var plan = guest_csv.merge(Plan(hall_of([round(3, 3)])), list_of(one_row_each(earlier))).plan
    samples.seat_at(edit plan, samples.ann, 2, 1)
    write_file("plan.json", plan_file.encode(plan))
    rows = one_row_each(later)
    write_file("list.csv", list_of(rows))
    outcome = run_command("plan.json --guests list.csv --print guests")
    expect outcome.exit_code == 0
    follow_report(edit plan, saved(), rows, outcome.stderr)
    expect plan == saved()
  })
}

test "Keep-apart is understood, and Meal choice is reported as ignored" with scenarios {
  scenarios.run(main, autostart: false, () => {
    write_file(
      "list.csv",
      """
        First name,Last_name,Meal choice,Keep-apart,Phone
        Ann,Lee,Beef,Bob Lee,555
        Bob,Lee,Fish,,
        """,
    )
    outcome = run_command("plan.json --guests list.csv --print guests")
    expect outcome.stderr == "Ignored column: Meal choice\nIgnored column: Phone\n"
    expect outcome.exit_code == 0 and saved().foes_of(samples.ann) == [samples.bob]
    expect saved().guests.map((_, person) => person.details.meal) == ["", ""]
  })
}

test "a list with both Keep apart and Keep-apart is refused" with scenarios {
  scenarios.run(main, autostart: false, () => {
    write_file("list.csv", "First name,Last name,Keep apart,Keep-apart\nAnn,Lee,,\n")
    outcome = run_command("plan.json --guests list.csv --print guests")
    expect outcome.exit_code == 1 and read_file("plan.json") is none
  })
}

test "a table is still reserved when the plan reopens, but only against f" with scenarios {
  scenarios.run(main, autostart: false, () => {
    var plan = samples.invited([round(3, 3), round(9, 3)], "Ann Lee, Bob Lee, Gus Orr")
    samples.seat_at(edit plan, samples.ann, 1, 2)
    samples.seat_at(edit plan, samples.named(plan, "Gus"), 2, 1)
    write_file("plan.json", plan_file.encode(plan))
    first = start()
    press(first, "R", "reserved")
    first.type_text("q")
    expect first.wait_for_exit(1s) == 0

    second = start()
    for (keys, square) in [("f", (7, 2)), ("z \r", (4, 1))] {
      second.type_text(keys)
      wait(1s)
      expect samples.squares_of(saved()) == [(1, 2), square, (2, 1)]
    }
  })
}

test "a pair's distance is there on reopening, and unticking forgets it until z" with scenarios {
  scenarios.run(main, autostart: false, () => {
    warning = "! Ann Lee and Dan Moss: at different tables, 3.6 m (keep 6 m)"
    write_file("plan.json", samples.ann_and_two_foes)
    first = start()
    press(first, "/dan\r\td\r6\r", warning)
    first.type_text("\x1bq")
    expect first.wait_for_exit(1s) == 0

    second = start()
    press(second, "", warning)
    press(second, "/dan\r\tkann\r", "[ ] Ann Lee")
    press(second, "\r\x1bd", "3 m (hall's)")
    expect not screen(second).contains("! Ann")
    press(second, "\x1bzz", warning)
    press(second, "d", "  6 m")
  })
}
