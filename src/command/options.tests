// The options' defaults and ranges, and the help that lists them.
import server/scenarios
import ../main { refusal, run }

test "the options reach the replay" with scenarios {
  // Without --history, the first frame would keep all ten from starting late.
  input = "9.5\n" + "2\n".repeat(9)
  report = run("--hz 100 --history 1 --margin 0.5 --queue 4", input).stdout
  expect report.contains("double buffer, late start   4.00 ms")
  expect report.contains("queue                          8          0        2        4  31.6 MiB")
}

test "the defaults are the documented ones" with scenarios {
  // The hitch is forgotten partway through, so the length of the history shows.
  input = "15\n" + "2\n".repeat(40)
  defaults = "--limit 2 --hz 60 --queue 3 --history 30 --margin 1"
  viewport = "--width 1920 --height 1080 --pixel-bytes 4"
  stated = run("{defaults} {viewport}", input)
  expect stated.exit_code == 0 and run("", input) == stated
}

test "an option that's out of range is refused" with scenarios {
  expect run("--hz 0", "4\n") == refusal("--hz must be 1 to 10000 (see --help)")
  expect run("--limit 101", "4\n") == refusal("--limit must be 0 to 100 (see --help)")
  expect run("--queue 2", "4\n") == refusal("--queue must be 3 to 16 (see --help)")
  expect run("--width 0", "4\n") == refusal("--width must be 1 to 1000000 (see --help)")
}

test "the help lists every option, with its default" with scenarios {
  help = run("--help").stdout
  expect help.contains("\n  --search ")
  for (option, default) in [
    ("limit", "2.00"),
    ("max-freeze", "off"),
    ("max-judder", "off"),
    ("max-memory", "off"),
    ("hz", "60.000"),
    ("queue", "3"),
    ("history", "30"),
    ("margin", "1"),
    ("width", "1920"),
    ("height", "1080"),
    ("pixel-bytes", "4"),
  ] {
    expect help.lines().any(line => {
      line.starts_with("  --{option} ") and line.contains("({default} by default)")
    })
  }
}
