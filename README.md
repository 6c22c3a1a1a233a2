# driveset

driveset brings a motor drive's settings to the values that are approved in a file, by typing at the drive's text console. Settings constrain each other: a minimum speed, say, can't be raised past the current maximum. So it orders the changes to keep those limits at every step, allows for the resets that the file declares, reads each change back, and plans again if the drive does anything else. It runs on Linux, and comes with a simulated drive on a pseudo-terminal.

## Try it
Build it with `stet build`, which writes tmp/main. Then run these lines from the project's folder:

    tmp/main simulate examples/mill.drive > drive.log &
    sleep 1; console=$(head -n 1 drive.log)
    tmp/main apply examples/mill.settings "$console"
    kill $!

`apply` prints its plan, and then each change as it's read back:

    Plan:
      1. max_speed: 1500 -> 1784, rounds to 1780
      2. motor_current: 330 -> 412.5, needs stop
      3. control_mode: 1 -> 2, needs stop
      4. min_speed: 900 -> 1550
      5. current_limit: 450 -> 600
    max_speed: was 1500, now reads 1780, rounded from 1784
    motor_current: was 330, now reads 412.5
    control_mode: was 1, now reads 2
      accel_time changed too: was 45, now reads 10
    New plan:
      1. min_speed: 900 -> 1550
      2. current_limit: 450 -> 600
      3. accel_time: 10 -> 45
    min_speed: was 900, now reads 1550
    current_limit: was 450, now reads 600
    accel_time: was 10, now reads 45
    The drive matches the file.

There's a new plan because this drive resets accel_time whenever control_mode is written, and examples/mill.settings leaves that reset undeclared. A second `apply` on the same drive would write nothing, and print only the last line.

## Running it
To see the plan without writing anything, use `plan` in place of `apply`. `check FILE` checks a settings file without a drive. The drive gets 10 seconds for each command, which `--timeout 30s` changes. Ctrl-C stops a run between changes, and running it again does the rest.

If Ctrl-S or a pager holds up the output for longer than the timeout, `apply` reads the drive again before its next write, and stops if a setting in the file has changed. If it stops for any reason once a write has been read back, even because a later write fails, it also names each limit that its last reading shows broken:

    driveset: the drive refused accel_time: locked, and the drive breaks max_speed <= 1.2 * rated_speed

If a write's report can't be printed in full, as when Ctrl-C ends the `tee` in `apply | tee log`, all of it goes to standard error, ahead of the message.

| Exit code | Meaning |
|-|-|
| 0 | The drive matches, or with `--only`, the named settings do. For `plan`, it matches or can be brought to match |
| 1 | The drive's state is in the way: it breaks a limit that no needed change names, the motor runs, there's no safe order, it shows no number for a setting in the file, a value was refused or not kept, or a setting changed while the output was held up |
| 2 | The command line or the file is wrong |
| 3 | The console is missing, in use, silent or garbled, or the output can't be written |

### Changing only some settings
While one change waits for a stop, `plan` and `apply` can be given the settings to change now:

    tmp/main simulate examples/mill.drive --running > drive.log &
    sleep 1; console=$(head -n 1 drive.log)
    tmp/main apply examples/mill.settings "$console" --only min_speed,max_speed
    kill $!

Names are separated by commas, and the option may be repeated. Their order doesn't matter, and nor does giving one twice. The whole file is checked first, and then each name needs a `set` line and may not be empty, or the command exits 2 without opening the console.

For that run, every other `set` line counts as a `watch` line. Its setting is read, is never written and needn't match, so it isn't restored if a named write resets it. But if it `needs stop`, a write that's declared to reset it still waits for a stop. The run succeeds when the named settings match and all of the file's limits hold, and then says `The named settings match the file.`

## The settings file
    set min_speed = 1550                    # an approved value
    set max_speed = 1784, rounds to 10      # or: rounds down to, rounds up to
    set motor_current = 412.5, needs stop   # never sent while the motor runs
    watch rated_speed                       # read for a limit, and never written
    limit 0 <= min_speed <= max_speed <= 1.2 * rated_speed
    writing motor_current resets rated_speed to 1490

A setting matches if it reads as the approved value or as its declared rounding, so here `max_speed` matches at 1784 or 1780. Values are exact decimals of up to six places, within a trillion of zero. A limit compares sums of numbers, names and `NUMBER * name`, using `<=`, `<`, `>=` or `>`.

Every line has to end with LF or CR LF. If the last one doesn't, the file may have been cut short, so `check`, `plan` and `apply` exit 2 without opening the console. A cut exactly between lines can't be noticed.

### Resets
A `writing` line, anywhere in the file, says that each accepted write of the first setting puts exactly that value in the second. The first needs a `set` line, and the second a `set` or `watch` line. A pair may be declared only once, and resets may not form a loop.

A write is then only safe if the limits on what it resets hold once its resets are made, and it needs a stop if any of those settings does. The plan restores what a reset spoils, and may count on one to mend a setting or to make room. It only writes a setting ahead of its reset if nothing else is safe, as here, where `current_limit <= 1.5 * motor_current`:

    Plan:
      1. current_limit: 600 -> 350
      2. motor_current: 400 -> 250
         resets current_limit: 350 -> 150
      3. current_limit: 150 -> 350

If the drive doesn't reset as declared, that's no failure. `apply` plans again from what it read, by the same rules, and prints `New plan:` if writes are left and they differ from the old plan's.

## The simulated drive
A drive file has the same `set` and `limit` lines, which give the drive's starting values and what it rounds and refuses. A line such as `writing control_mode resets accel_time to 10` adds a side effect, and here those may repeat a pair or form a loop. Its last line needs no line break. `simulate` prints its console's path, and then each write that it gets. SIGUSR1 starts the motor, as does `--running`, and SIGUSR2 stops it.

The console echoes what's typed and prompts with `drive> `. Ctrl-U drops the line and prompts again.

| Command | Answer |
|-|-|
| `list` | `NAME = VALUE` for each setting |
| `status` | `motor running` or `motor stopped` |
| `set NAME VALUE` | `OK`, or `ERR` and a reason |

## What's proved, and what's only tested
What's proved holds for any settings and any answers from the drive. The rule numbers are those in NOTES.md. `stet prove --thorough` checks the proofs, and `stet test --thorough --scripts` runs the tests.

### No unsafe change is sent (rules 1 to 4)
**Proved.** No change is sent unless, given the last values read, every limit that names its setting would hold, and so would every limit on a setting that it's declared to reset, once all its resets are made. That goes for the value as it's typed and as it's rounded, which is to the one multiple of the step that the declared direction allows.

A setting that needs a stopped motor, or that's declared to reset one that does, is sent only if the drive last said that the motor was stopped, and nothing has been read, written or printed since. Only approved values are sent, each under its own name, and no setting has two. A setting that matches is never sent, and `plan` never writes.

**Only tested.** Once the motor is seen to run, no other change goes ahead of one that needs it stopped.

### The plan is safe, and `apply` follows it (rules 7 and 8)
**Proved.** If the drive rounds and resets as declared, each write in the plan that `plan` prints is safe and needed at its turn, and every setting matches at the end. A setting is only written again after a write that resets it. `apply` writes nothing until it has printed such a plan, and no plan, first or later, leads to a write that would fail the safety check.

If `plan` refuses a drive because of its state, `apply` writes nothing to a drive with the same first listing and the same motor state. One such state is a broken limit that no needed change names. If `plan` passes a drive, and that drive goes on answering, takes each value, rounds and resets as declared and changes nothing else, then `apply` sends exactly that plan's writes, in order. It then can't fail unless it's interrupted or its output is lost.

**Checked on every call.** Where a needed write has declared resets, the search for a plan isn't proved. Its answer goes through a proved check, and the run would panic rather than use a plan that failed it.

**Only tested.** The searches are compared with trying every order and visiting every state. They find a plan if there is one, unless they give up. That plan only resets a setting which it has written if every safe plan does, and no single write can be left out of it. The printed lines are the writes that are then made. Resets are overcome whether or not they're declared, a new plan has all the changes that are left, and settings that reset each other end the run.

### Each write relies on a fresh reading (rules 5 and 10)
**Proved.** The drive is read after each write, before the next is sent, and no write follows a listing that lacks a number for one of the file's settings. No write is made if the waits on output since the last reading add up to more than the timeout, or once a reading after such a pause has shown a setting in the file to have changed. `apply` takes no other extra reading.

**Only tested.** Each wait is timed correctly, time spent on the drive doesn't count as a pause, and a pause with no write left costs no reading.

### You're told what happened (rules 6 and 9)
**Proved.** Neither command says that the drive matches, and `apply` doesn't succeed, unless the last reading, taken after the last write, matches the file and keeps every limit. Each write that's followed by a listing gets a report. If printing that fails, so does `apply`, and its reason for stopping holds all of the report's lines.

If `apply` fails once any write has been read back, its failure has every limit that the last reading shows broken. A listing after a write counts, whatever it lacks. If a reading after a pause or a later write is what failed, it goes by the one before.

**Only tested.** The exit codes and the words of every report and message are only tested, as is which reason is given for refusing a drive. A report has every side effect on a number of up to six decimals, even one that turns it into a word. At whichever byte the output fails, each whole report is in the output or on standard error. The message after a write gives only limits that are broken, each once and in the file's order, and a limit on a setting with no number isn't called broken.

### `--only` writes just what's named (rules 2, 4 and 6)
**Proved.** No setting is written unless it's named, though the drive may still reset one that isn't. All that's proved above holds with the named settings as the ones to match, and with all of the file's limits. A named setting has the same approved value and declared resets as without the option, and waits for the same stops. Without the option, both commands work from the whole file.

**Only tested.** The first wrong name is refused before the console is opened. A run prints and writes what it would if the other `set` lines were `watch` lines, apart from the stops that it keeps and its line for success.

### The file is read as it was meant (rule 11)
**Proved.** The console is only opened if the settings file, as it was read, doesn't end in the middle of a line.

**Only tested.** `set` and `limit` lines mean what plain arithmetic says, `writing` lines are given to the right settings, and no line is lost in a comment. A file that has a wrong line, is cut inside a line or breaks its own limits is refused, with that line's number.

### Commands reach the drive as they were typed (rule 12)
**Proved.** A command is typed once, a write is never tried again on the same reading, and Enter follows only the command's exact echo. Reading the drive enters only `list` or `status`, a reading comes from the answer that was just given, and no other code can type on the open console. Whenever getting the first prompt or a command ends in a fault, the last key sent for it is Ctrl-U.

**Only tested.** Numbers are typed and read back exactly, and a fault leaves nothing typed, whichever one key noise hits. No write begins after a signal, and a signal ends a run whose output isn't being read. On real pseudo-terminals, no wrong write comes of a changed character, a lost Enter, a half-typed command, a stale answer or a second run. The noise that can still do harm is under "What it can't promise".

### Where the proofs stop
They take the command line, the file and the drive's answers as the program understood them, and reading those correctly is only tested. They show that `plan` and `apply` agree, but not that a refusal for want of an order is right. They don't show that the search ends or that nothing panics, so rule 8 doesn't exclude a hang or a crash. Overflow, lookups and the depth of the searches are checked at run time.

Size is only tested too. A chain of 1,000 linked settings takes about a second on a simulated drive that does as the file declares, even if one write resets them all.

## What it can't promise
The motor could start, or someone could use the drive's keypad, between a reading and the write that follows it. Only the drive's own interlock closes that gap. And side effects that the file doesn't declare aren't planned for, even once they've been seen, so one can leave a limit broken until a later write mends it, or the run stops. Noise that changes or drops a digit of a reading isn't noticed, since the console has no checksum and no reading is taken twice to check it.

When a command gets no proper answer, whatever is left typed is dropped before the run ends. But a dead line can't be cleared, so press Ctrl-U before Enter once it's back. And noise that the drive takes for Enter can enter part of a command, such as `set accel_time 3` for 30, which is why the message says that the setting may have been written.

The program also has these limits:
- The search can give up although a safe order exists. It then says that it gave up.
- With resets, the order of the file's lines can decide whether the plan needs a stop.
- A watched value that drifts makes `apply` plan again. The new plan can ask for a stop halfway through a run, and planning after every write is slow on a large file.
- `--only` can succeed after a write has reset a setting that isn't named, even one that needs a stop, if the file doesn't declare that reset. The change is reported.
- A reading that needs more than six decimals doesn't count as a number, so a change from one such reading to another isn't reported.
- A signal doesn't cut `apply`'s search short. If nobody is reading its output, `apply` ends three timeouts after the signal, and about 5 seconds later still if standard error is stuck too.
