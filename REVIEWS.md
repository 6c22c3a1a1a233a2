# Reviews

## 2027-01-07, at 073c7ae
One small bug, in how soon a signal ends a run. I found no write that breaks a rule, no panic and no search that takes minutes.

### What I tried
Everything ran through the built program, on real pseudo-terminals.
- 37,000 random files of up to 7 settings, with rounding, limits, resets and stops, half of them with `--only`, against a model that visits every state. Each plan, refusal and write agreed with it. Those that had a plan ran again on drives that round or reset in other ways, or whose motor starts. 4,000 more had resets that could form loops.
- 77,000 plans for files of up to 168 settings, with resets and limits on pairs or sums. A random search found no order for any of 2,700 that were refused as having none.
- 1,000 linked settings with a watched value that changes after each write (2.4 s), a limit on the sum of 1,002 (gives up in 3.6 s), and a plan for a chain of 5,000 resets (4.9 s).
- Odd spellings of `--only`, of numbers and of lines. A file cut short, linked or piped in, a linked console, six runs at once, closed output, output sent to the console itself, and signals while the output is stuck.

### Bugs
1. **Minor: a run that's stuck on its output ends 5 s late after a signal, if standard error is stuck too.**
   - Input: simulate examples/mill.drive. On a terminal that Ctrl-S has stopped, run `apply examples/mill.settings CONSOLE --timeout 1s`, and send it SIGTERM or SIGHUP. A full pipe with `2>&1` does the same.
   - Right answer: it ends after 3 s, since NOTES.md says "If nobody is reading its output, it ends three timeouts after the signal."
   - What it did: it ended after 8.3 s, against 3.0 s when only standard output is stuck. It made no write, and the console was free during the extra time.

### For the owner to decide
I saw each of these. No rule forbids them, but they could hurt.
1. **A file that's cut short is applied as if it were whole.** The first 73 bytes of examples/mill.settings end with `set min_speed = 155`, and no line break. `apply` writes 155 where 1550 was approved, says `The drive matches the file.` and exits 0. Cut after line 7, the file has lost its limits, and min_speed 1550 is sent while max_speed is 1500. Should a file have to show that it's complete?
2. **`--only` can succeed after spoiling a setting that can't be restored until a stop.** With `set a = 2` and `set b = 5, needs stop`, the motor running, and a drive on which writing a resets b to 0, `--only a` reports that b changed and exits 0. If the file declares that reset, the same run is refused, which is NOTES.md's open question. Should an undeclared reset of an unnamed setting fail the run?
3. **The order of the file's lines can decide whether the mill has to stop.** The motor runs, and the drive has a = 0, b = 0, x = 5 and y = 1. With this file, `plan` exits 1 with `the motor has to be stopped to change x, y`. With its first two lines swapped, it plans b and then a, which needs no stop. Should a plan that needs no stop be preferred?

       set a = 1
       set b = 1
       set x = 5
       set y = 1, needs stop
       writing a resets x to 5
       writing b resets x to 0
       writing x resets y to 0

4. **The search can give up on a file of ordinary size that has a safe order.** Of 24,000 files with resets and limits on sums of up to 20 settings, it gave up on 54, each within 3 s. Trying 200 random orders found a safe one for 6 of those, and one of them still does this when cut down to 24 settings, 2 limits and 7 resets. It never gave up where each limit links two settings. Is such a refusal better than a safe plan that may have needless writes?

The owner has already settled these gaps, and they behave as README.md and NOTES.md say:
- Noise that turns max_speed's 1500 into 1700 lets min_speed 1550 through. The read-back then names the broken limit.
- Two settings whose undeclared resets undo each other broke a limit four times, with the motor running, before the run gave up.
- With `a + b <= 100` and both at 70, bringing both to 40 has no safe order.

README.md also names the gap between a reading and its write. A keypad change there let a write break a limit, which was then reported. A motor that started there was sent a `needs stop` setting, and on a drive with no interlock the run exited 0 without a warning. Should the motor be asked about again after such a write?

## 2027-01-07, at f31f589
A second review of the same code, which looked where the first didn't. Two bugs, both when the line fails while a write is being typed. I found no panic and no false success.

### What I tried
Everything ran through the built program, on real pseudo-terminals.
- Noise or silence at a command's echo and at its Enter, answers that come a byte at a time, and a drive that restarts or clamps a value. Listings with text that looks like a prompt or a setting, with long decimals, and with a setting that stops being a number.
- Consoles left with odd modes, an unusual speed or stopped output, and odd paths to them. Closed standard input and error, timeouts from 1 µs to thousands of years, and a file replaced during a run.
- 101,000 random files of up to 12 settings, with resets and limits. The 65,000 that applied ran again with a watched value that drifts, and again with about half of their resets undeclared. None crashed, hung or gave up.
- Searches and replanning at 1,000 settings with resets. Other signals, such as SIGSTOP and SIGQUIT, and 5,000 signals to the simulator while it listed 10,000 settings.

### Bugs
1. **If noise hits a write's Enter, the command is left typed at the console, and whoever presses Enter next makes the write.**
   - Input: simulate examples/mill.drive, behind a relay that turns the CR after a `set` command into `5`. Apply the file `set accel_time = 30`, with `--timeout 1s`. Then open the console and press Enter, as an engineer would to see what happened.
   - Right answer: the line is dropped before the run ends, as it is after a wrong echo, so that Enter writes nothing. NOTES.md says "A half-typed line at the console is dropped", and README.md that line noise and half-typed commands "cause no wrong write".
   - What it did: it exited 3 with `accel_time may have been written, but the drive didn't answer in time`, and sent no Ctrl-U. The later Enter gave `set accel_time 305: OK`, a value that nobody approved. If the CR is just lost, that Enter writes 30, with no new check of the limits or the motor.
2. **A limit that's left broken isn't named, if the next command's echo is wrong.**
   - Input: the file below, on a drive that holds 1, 1780, 30 and 1490, where writing motor_type resets rated_speed to 990. Noise changes one letter of the second write as it's typed.

         set motor_type = 3
         set max_speed = 1780
         set accel_time = 45
         watch rated_speed
         limit max_speed <= 1.2 * rated_speed

   - Right answer: exit 3, with a message that ends `, and the drive breaks max_speed <= 1.2 * rated_speed`, by rule 10. Enter was never pressed for accel_time, so the only write was motor_type, and that was read back. The same noise in the `status` just before does give that ending.
   - What it did: it exited 3 with only ``accel_time may have been written, but the console is garbled: `set accel_time 45` was echoed as `set axcel_time 45` ``. So it warns of a write that it didn't make, and not of the overspeed that it had read. A drive that falls silent before the echo loses the limit too.

### For the owner to decide
I saw each of these. No rule plainly forbids them, but they could hurt.
1. **A harmless change can make `apply` abandon a good plan halfway, and ask for a stop.** The motor runs, and the drive holds 1, 0, 0, 0, 0, 1 and 600, in this file's order, and resets as declared. The plan is a, d, c, b, which needs no stop, and works. But if volts reads 601 after the first write, the run exits 1 with `the motor has to be stopped to change x, y`, though no limit names volts and the rest of the plan is still safe. b, which matched at first, is left at 0, and running it again is refused too. Should a plan be kept for as long as it's safe?

       set b = 1
       set c = 1
       set a = 1
       set d = 1
       set x = 5
       set y = 1, needs stop
       watch volts
       limit c <= d
       writing a resets b to 0
       writing b resets x to 5
       writing c resets x to 0
       writing x resets y to 0

2. **A write that turns another setting into a word hides all of its side effects.** With bug 2's file and no noise, writing motor_type also makes accel_time read `auto`. After the plan, the run only says `motor_type may have been written, but the drive shows no number for accel_time`. That listing showed the write, rated_speed at 990 and so the broken limit, but NOTES.md doesn't count such a reading. Should what it does show be reported?
3. **Ctrl-C on `apply | tee log` loses the record of the write in hand.** It ends tee too, so the log has only the plan, and the message is just `the output can't be written`, as when nothing was written. A side effect on a setting that isn't in the file is then never reported, even by the next run. Should that report go to standard error?
4. **A number with seven decimals doesn't count as a number.** A setting that isn't in the file went from 0.0123456 to 0.0500001 with no report, though README.md says "every side effect on a number is reported". When it was reset to 0, the report was `was nothing, now reads 0`. Do any of the drives list such values?
5. **A signal doesn't end a search, and a large one can take 46 s.** The file approves k1 to k24 at -1 and 1 in turn, u at 6 and d at -6, and limits their sum to between -2 and 2. p1 to p1000 are approved at 5, each is at most the next, and k23 resets each to 1. From all zeros, it gives up after 46 s. `apply --timeout 1s` took as long despite two SIGINTs and a SIGTERM in its first 3 s, and wrote nothing. Should a signal cut the search short?
6. **With one reset, a drifting value makes a large run 50 times slower.** With just that chain of 1,000, and p1 resetting a watched setting, `apply` takes 0.4 s. If another watched value changes after each write, it takes 21 s, or 65 s if all 1,000 have that reset. The plan never changed, so the answer to question 1 settles this too.
