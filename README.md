# driveset

Brings a motor drive's console settings to the values approved in a file. It orders the changes so that linked limits hold at every step, reads each one back, and plans again if the drive rounds or resets something. It runs on Linux, and comes with a simulated drive on a pseudo-terminal.

## Try it
Build it with `stet build`, which writes tmp/main. Then:

    tmp/main simulate examples/mill.drive > drive.log &
    sleep 1; console=$(head -n 1 drive.log)
    tmp/main plan examples/mill.settings "$console"     # shows the changes, and writes nothing
    tmp/main apply examples/mill.settings "$console"    # makes them
    kill $!

`apply` prints its plan, and then each change as it's read back:

    max_speed: was 1500, now reads 1780, rounded from 1784
    motor_current: was 330, now reads 412.5
    control_mode: was 1, now reads 2
      accel_time changed too: was 45, now reads 10
    New plan:
      1. min_speed: 900 -> 1550
      2. current_limit: 450 -> 600
      3. accel_time: 10 -> 45

`check FILE` checks a settings file without a drive. The drive gets 10 seconds for each command, which `--timeout 30s` changes. Ctrl-C stops a run between changes, and running it again does the rest.

| Exit code | Meaning |
|-|-|
| 0 | The drive matches. For `plan`, it matches or can be brought to match |
| 1 | The drive's state is in the way: it breaks a limit that no needed change names, the motor runs, there's no safe order, or a value was refused or not kept |
| 2 | The command line or the file is wrong |
| 3 | The console is missing, in use, silent or garbled, or the output can't be written |

## The settings file
    set min_speed = 1550                    # an approved value
    set max_speed = 1784, rounds to 10      # or: rounds down to, rounds up to
    set motor_current = 412.5, needs stop   # never sent while the motor runs
    watch rated_speed                       # read for a limit, and never written
    limit 0 <= min_speed <= max_speed <= 1.2 * rated_speed

A setting matches if it reads as the approved value or as its declared rounding, so here `max_speed` matches at 1784 or 1780. Values are exact decimals of up to six places, within a trillion of zero. A limit compares sums of numbers, names and `NUMBER * name`, using `<=`, `<`, `>=` or `>`.

## The simulated drive
A drive file has the same `set` and `limit` lines, which give the drive's starting values and what it rounds and refuses. A line such as `writing control_mode resets accel_time to 10` adds a side effect. `simulate` prints its console's path, and then each write that it gets. SIGUSR1 starts the motor, as does `--running`, and SIGUSR2 stops it.

The console echoes what's typed and prompts with `drive> `. Ctrl-U drops the line and prompts again.

| Command | Answer |
|-|-|
| `list` | `NAME = VALUE` for each setting |
| `status` | `motor running` or `motor stopped` |
| `set NAME VALUE` | `OK`, or `ERR` and a reason |

## What's proved
These hold for any settings and any answers from the drive. They start from the file and the answers as they were understood: reading the file, working out the declared rounding and speaking to the console are only tested.
- No change is sent unless every limit that names the setting would hold, given the last values read, both for the value as it's typed and as it's declared to be rounded.
- A setting that needs a stopped motor is sent only if the drive, asked afresh for that write, said that the motor was stopped.
- A setting that matches is never sent, so a drive that matches receives no writes. `plan` never writes.
- Only approved values are sent, and the drive is read again after each one, before the next is sent.
- `apply` succeeds only if its last reading, taken after its last write, matches the file and keeps every limit.
- If the first reading breaks a limit that no needed change names, `plan` doesn't succeed and `apply` writes nothing.

The first and third come from a check that runs before every write, whatever the planner proposed.

## What's only tested
- That a safe order is found if there is one, by comparison with trying every order, and that nothing is written if there's none.
- That `apply` succeeds wherever `plan` does, on a drive that takes each value, rounds it as declared and changes nothing else, and that it writes nothing wherever `plan` exits with 1.
- Which reason is given for refusing a drive, and which limits it lists.
- That resets are overcome, and that settings which reset each other end the run.
- That line noise, half-typed commands, stale answers, signals and a second run cause no wrong write, on real pseudo-terminals.
- Size: a chain of 1,000 linked settings takes about a second on the simulated drive.

## What it can't promise
The motor could start, or someone could use the drive's keypad, between a reading and the write that follows it. Only the drive's own interlock closes that gap. And a side effect isn't known until it has happened, so it can leave a limit broken until a later write mends it, or the run stops.
