# driveset

Brings a motor drive's console settings to the values approved in a file. It orders the changes so that linked limits hold at every step, allows for the resets that the file declares, reads each change back, and plans again if the drive does anything else. It runs on Linux, and comes with a simulated drive on a pseudo-terminal.

## Try it
Build it with `stet build`, which writes tmp/main. Then:

    tmp/main simulate examples/mill.drive > drive.log &
    sleep 1; console=$(head -n 1 drive.log)
    tmp/main plan examples/mill.settings "$console"     # shows the changes, and writes nothing
    tmp/main apply examples/mill.settings "$console"    # makes them
    kill $!

`apply` prints its plan, and then each change as it's read back:

    max_speed: was 1500, now reads 1780, rounded from 1784
    motor_current: was 330, now reads 412.5
    control_mode: was 1, now reads 2
      accel_time changed too: was 45, now reads 10
    New plan:
      1. min_speed: 900 -> 1550
      2. current_limit: 450 -> 600
      3. accel_time: 10 -> 45

`check FILE` checks a settings file without a drive. The drive gets 10 seconds for each command, which `--timeout 30s` changes. Ctrl-C stops a run between changes, and running it again does the rest.

If Ctrl-S or a pager holds up the output for longer than the timeout, `apply` reads the drive again before its next write, and stops if a setting in the file has changed. If it stops for any reason once a write has been read back, even because a later write fails, it also names each limit that its last reading shows broken:

    driveset: the drive refused accel_time: locked, and the drive breaks max_speed <= 1.2 * rated_speed

If a write's report can't be printed in full, as when Ctrl-C ends the `tee` in `apply | tee log`, all of it goes to standard error, ahead of the message.

| Exit code | Meaning |
|-|-|
| 0 | The drive matches, or with `--only`, the named settings do. For `plan`, it matches or can be brought to match |
| 1 | The drive's state is in the way: it breaks a limit that no needed change names, the motor runs, there's no safe order, it shows no number for a setting in the file, a value was refused or not kept, or a setting changed while the output was held up |
| 2 | The command line or the file is wrong |
| 3 | The console is missing, in use, silent or garbled, or the output can't be written |

### Changing only some settings
While one change waits for a stop, `plan` and `apply` can be given the settings to change now:

    tmp/main apply examples/mill.settings "$console" --only min_speed,max_speed

Names are separated by commas, and the option may be repeated. Their order doesn't matter, and nor does giving one twice. The whole file is checked first, and then each name needs a `set` line and may not be empty, or the command exits 2 without opening the console.

For that run, every other `set` line counts as a `watch` line. Its setting is read, is never written and needn't match, so it isn't restored if a named write resets it. But if it `needs stop`, a write that's declared to reset it still waits for a stop. The run succeeds when the named settings match and all of the file's limits hold, and then says `The named settings match the file.`

## The settings file
    set min_speed = 1550                    # an approved value
    set max_speed = 1784, rounds to 10      # or: rounds down to, rounds up to
    set motor_current = 412.5, needs stop   # never sent while the motor runs
    watch rated_speed                       # read for a limit, and never written
    limit 0 <= min_speed <= max_speed <= 1.2 * rated_speed
    writing motor_current resets rated_speed to 1490

A setting matches if it reads as the approved value or as its declared rounding, so here `max_speed` matches at 1784 or 1780. Values are exact decimals of up to six places, within a trillion of zero. A limit compares sums of numbers, names and `NUMBER * name`, using `<=`, `<`, `>=` or `>`.

Every line has to end with LF or CR LF. If the last one doesn't, the file may have been cut short, so `check`, `plan` and `apply` exit 2 without opening the console. A cut exactly between lines can't be noticed.

### Resets
A `writing` line, anywhere in the file, says that each accepted write of the first setting puts exactly that value in the second. The first needs a `set` line, and the second a `set` or `watch` line. A pair may be declared only once, and resets may not form a loop.

A write is then only safe if the limits on what it resets hold once its resets are made, and it needs a stop if any of those settings does. The plan restores what a reset spoils, and may count on one to mend a setting or to make room. It only writes a setting ahead of its reset if nothing else is safe, as here, where `current_limit <= 1.5 * motor_current`:

    Plan:
      1. current_limit: 600 -> 350
      2. motor_current: 400 -> 250
         resets current_limit: 350 -> 150
      3. current_limit: 150 -> 350

If the drive doesn't reset as declared, that's no failure. `apply` plans again from what it read, by the same rules, and prints `New plan:` if writes are left and they differ from the old plan's.

## The simulated drive
A drive file has the same `set` and `limit` lines, which give the drive's starting values and what it rounds and refuses. A line such as `writing control_mode resets accel_time to 10` adds a side effect, and here those may repeat a pair or form a loop. Its last line needs no line break. `simulate` prints its console's path, and then each write that it gets. SIGUSR1 starts the motor, as does `--running`, and SIGUSR2 stops it.

The console echoes what's typed and prompts with `drive> `. Ctrl-U drops the line and prompts again.

| Command | Answer |
|-|-|
| `list` | `NAME = VALUE` for each setting |
| `status` | `motor running` or `motor stopped` |
| `set NAME VALUE` | `OK`, or `ERR` and a reason |

## What's proved
These hold for any settings and any answers from the drive. The numbers are those of the rules in NOTES.md.

**The file**
- The console is only opened if the settings file, as it was read, doesn't end in the middle of a line (11).

**Each write**
- No change is sent unless every limit that names the setting would hold, given the last values read, both for the value as it's typed and as it's declared to be rounded (1).
- Nor is it sent unless every limit that names a setting which it's declared to reset would hold once all its resets are made, again for both values (1).
- The rounded value, here and below, is the one multiple of the step that the declared direction allows. With no declared rounding, it's the approved value.
- A setting that needs a stopped motor, or that's declared to reset one that does, is sent only if the drive last said that the motor was stopped, and nothing has been read, written or printed since (2).
- A setting that matches is never sent, so a drive that matches receives no writes (3). `plan` never writes.
- Only approved values are sent, each under its own name, and no setting has two (4). The drive is read again after each one, before the next is sent (5).
- No write follows a listing that lacks a number for one of the file's settings.
- Each write that's followed by a listing gets a report. If printing that fails, so does `apply`, and its reason for stopping holds all of the report's lines. What they say, and that they then reach standard error, is only tested.
- No write is made if the waits on output since the last reading add up to more than the timeout (10), or once a reading after such a pause has shown a `set` or `watch` setting to have changed. `apply` takes no other extra reading. Timing each wait is only tested.
- A command is typed once, a write is never tried again on the same reading, and Enter follows only its exact echo. Reading the drive enters only `list` or `status`, a reading comes from the answer that was just given, and no other code can type on the open console.
- Whenever getting the first prompt or a command ends in a fault, the last key sent for it is Ctrl-U (12). That the drive is then left with nothing typed is only tested.

**The plan**
- If the drive rounds and resets as declared, each write in the plan that `plan` prints is safe at its turn and is of a setting that doesn't match then, and every setting matches at the end.
- Such a plan only writes a setting again after a write that resets it. Without resets, it has each needed change once and no other.
- `apply` writes nothing until it has printed such a plan (7).
- No plan, first or later, leads to a write that would fail the safety check which runs before each one.
- If the first reading breaks a limit that no needed change names, `plan` doesn't succeed and `apply` writes nothing.

**The outcome**
- Neither command says that the drive matches, and `apply` doesn't succeed, unless the last reading, taken after the last write, matches the file and keeps every limit (6).
- If `apply` fails once any write has been read back, its reason for stopping has every limit that the last reading shows broken (9). A listing after a write counts, whatever it lacks. If a reading after a pause or a later write is what failed, it goes by the one before.
- If `plan` passes a drive, and that drive goes on answering, takes each value, rounds and resets as declared and changes nothing else, then `apply` sends exactly that plan's writes, in order, and can't fail unless it's interrupted or its output is lost (8). It sends a setting at most once unless the file declares a reset of it.
- If `plan` refuses a drive because of its state, `apply` on that drive writes nothing (8). For both of these, the same state means the same first listing, and a motor that stays as it was.

**With `--only`**
- No setting is written unless it's named (4). The drive may still reset one that isn't.
- All of the above holds with the named settings as the ones to match, and with all of the file's limits. So success is only reported if the last reading matches every named setting and keeps every limit (6).
- A named setting has the same approved value and declared resets as without the option. It waits for the same stops too, even if it only needs one because it resets a setting that isn't named (2).
- Without the option, both commands work from the whole file.

**Where the proofs stop**
- They take the command line, the file and the drive's answers as the program understood them. Reading those correctly is only tested. So is turning a value, a plan or a reason for stopping into text and an exit code.
- Where a needed write has declared resets, the search for a plan isn't proved. Its answer goes through a proved check on every call, and the run would panic rather than use a plan that failed it.
- Finding a safe order is only tested, so rule 8 says that the two commands agree, and not that a refusal for want of an order is right.
- They don't show that the search ends or that nothing panics, so rule 8 doesn't exclude a hang or a crash. Overflow, the planners' lookups and the depth of their searches are checked at run time.

## What's only tested
- That a safe order is found if there is one, unless the search gives up, by comparison with trying every order.
- That with resets, a plan is found if there is one and the search doesn't give up, that it only resets a setting which it has written if every safe plan does, and that no write can be left out, by comparison with visiting every state.
- That `writing` lines are given to the right settings, and that a wrong one is refused with its line.
- That a file which is cut inside any line is refused with that line's number, ahead of its other mistakes.
- That `--only` accepts the names that have `set` lines, and refuses the first wrong one before the console is opened.
- That a run with `--only` prints and writes what it would if the other `set` lines were `watch` lines, apart from the stops that it keeps and its line for success.
- That `set` and `limit` lines mean what they say, by comparison with plain arithmetic, that no line is lost in a comment, and that a file which breaks its own limits is refused.
- That numbers are typed and read back exactly, and that the drive's answers are understood.
- That the lines of a printed plan are the writes that `apply` then makes on a drive with no surprises.
- The exit codes, which reason is given for refusing a drive, and which limits it lists.
- That the message after a write gives only limits that are broken, each once and in the file's order, and that one after a pause names the settings that changed.
- That time spent on the drive doesn't count as a pause, and that a pause with no write left costs no reading.
- That once the motor is seen to run, no other change goes ahead of one that needs it stopped.
- That no write begins after a signal, and that a signal ends a run whose output isn't being read.
- That every side effect on a number of up to six decimals is reported, even one that turns it into a word, and that a limit on such a setting isn't called broken.
- That at whichever byte the output fails, each write's whole report is in the output or on standard error.
- That resets are overcome whether or not they're declared, that a new plan has all the changes that are left and is only printed if its writes differ, and that settings which reset each other end the run.
- That a fault leaves nothing typed, whichever one key noise hits.
- That a changed character or a lost Enter, half-typed commands, stale answers, signals and a second run cause no wrong write, on real pseudo-terminals.
- Size: a chain of 1,000 linked settings takes about a second on the simulated drive, even if one write resets them all.

## What it can't promise
The motor could start, or someone could use the drive's keypad, between a reading and the write that follows it. Only the drive's own interlock closes that gap. And side effects that the file doesn't declare aren't planned for, even once they've been seen, so one can leave a limit broken until a later write mends it, or the run stops. Noise that changes or drops a digit of a reading isn't noticed, since the console has no checksum and no reading is taken twice to check it.

When a command gets no proper answer, whatever is left typed is dropped before the run ends. But a dead line can't be cleared, so press Ctrl-U before Enter once it's back. And noise that the drive takes for Enter can enter part of a command, such as `set accel_time 3` for 30, which is why the message says that the setting may have been written.

The program also has these limits:
- The search can give up although a safe order exists. It then says that it gave up.
- With resets, the order of the file's lines can decide whether the plan needs a stop.
- A watched value that drifts makes `apply` plan again. The new plan can ask for a stop halfway through a run, and planning after every write is slow on a large file.
- `--only` can succeed after a write has reset a setting that isn't named, even one that needs a stop, if the file doesn't declare that reset. The change is reported.
- A reading that needs more than six decimals doesn't count as a number, so a change from one such reading to another isn't reported.
- A signal doesn't cut `apply`'s search short. If nobody is reading its output, `apply` ends three timeouts after the signal, and about 5 seconds later still if standard error is stuck too.
