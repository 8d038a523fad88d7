// These tests run the real main on a simulated machine.
import tasks
import server/scenarios { CommandResult, run_command, start_command, write_file }

const farm: Str = embed "../examples/farm.txt"

fn with_tool(scene: fn()) {
  scenarios.run(main, autostart: false, files: [("farm.txt", farm)], scene)
}

// Returns the lines of the output that give a verdict.
fn headings(arguments: Str) -> List<Text> {
  ran = run_command(arguments)
  expect (ran.exit_code, ran.stderr) == (0, "")
  ran.stdout.lines()
    .filter(line => not line.is_empty() and not line.starts_with(" "))
    .map(line => Text(line))
}

test "each machine's latest verdict is shown" with scenarios {
  with_tool(() => {
    expect headings("farm.txt")
      == ["Tractor engine: INSPECT", "Tractor hydraulics: CHANGE OIL", "Combine engine: NORMAL"]
    expect run_command("", input: farm) == run_command("farm.txt")
  })
}

test "every sample of one machine can be shown" with scenarios {
  with_tool(() => {
    expect headings("farm.txt --all --machine 'tractor ENGINE'")
      == ["Tractor engine: NORMAL", "Tractor engine: NORMAL", "Tractor engine: INSPECT"]
  })
}

test "one machine's latest sample can be shown" with scenarios {
  book = """
    oil shop
    machine Tractor: holds 28 of shop
    limit iron 100 change-oil
    columns iron
    2026-06-01 4200 sample 120
    machine Combine engine: holds 30 of shop
    watch iron
    columns iron
    2026-03-02 1000 change
    2026-10-01 1500 sample 50
    2026-10-05 1510 sample 65
    """
  stdout = """
    Combine engine: RESAMPLE
      Sampled on 2026-10-05 at 1510 h, with 510 h on the oil.
      - iron gained 15 ppm since the sample at 1500 h, which is more than its usual wear explains (resample)

      ppm   reading  fresh oil  corrected  per 100 h  usual  since       trend
      iron       65          0         65      12.75     10  oil change  jumped

    """
  with_tool(() => {
    write_file("farm.txt", book)
    expect run_command("farm.txt --machine 'COMBINE engine'") == CommandResult { stdout }
  })
}

fn refused(exit_code: u8, message: Str) -> CommandResult {
  CommandResult { exit_code, stderr: "oil-verdicts: {message}\n" }
}

test "a mistake gives a message and no verdicts" with scenarios {
  with_tool(() => {
    expect run_command("", input: farm + "2026-11-09 1900 change")
      == refused(1, "line 44: the hour meter reads less than in the previous entry")
    expect run_command("", input: "# nothing yet") == refused(1, "the logbook has no machines")
    expect run_command("x") == refused(2, "\"x\": no such file or folder")
    expect run_command("farm.txt -m baler") == refused(2, "no machine is called baler")
  })
}

test "a meter that ran faster than the calendar allows is a mistake" with scenarios {
  book = """
    oil shop
    machine Tractor: holds 28 of shop
    limit iron 100 change-oil
    columns iron
    2026-03-02 4000 change
    2026-03-03 4048.01 sample 10
    """
  message = "line 6: the hour meter gained more than 24 hours a day since the previous entry"
  with_tool(() => { expect run_command("", input: book) == refused(1, message) })
}

// Changes one byte of the example, or cuts it off there.
test "a damaged logbook is judged or refused, and never crashes" (position: u16, new_byte: u8?) {
  var input = copy farm.bytes
  index = Int(position) % input.size
  if new_byte is some(byte) { input[index] = byte } else { input.truncate(index) }
  _ = tasks.isolated(limits: tasks.Limits { cpu: :total(1s), memory: 1 << 28 }, () => {
    reviews = logbook.review(input.utf8_lossy()) catch _ { return 0 }
    report.text(reviews, :every_sample).size
  })
}

test "a reader that goes away ends the tool with 141" with scenarios {
  with_tool(() => {
    process = start_command("farm.txt")
    process.close_output()
    expect process.wait_for_exit(1m) == 141
  })
}
