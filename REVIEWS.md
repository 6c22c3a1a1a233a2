# Reviews

## 2027-01-07, at 073c7ae
One small bug, in how soon a signal ends a run. I found no write that breaks a rule, no panic and no search that takes minutes.

### What I tried
Everything ran through the built program, on real pseudo-terminals.
- 37,000 random files of up to 7 settings, with rounding, limits, resets and stops, half of them with `--only`, against a model that visits every state. Each plan, refusal and write agreed with it. Those that had a plan ran again on drives that round or reset in other ways, or whose motor starts. 4,000 more had resets that could form loops.
- 77,000 plans for files of up to 168 settings, with resets and limits on pairs or sums. A random search found no order for any of 2,700 that were refused as having none.
- 1,000 linked settings with a watched value that changes after each write (2.4 s), a limit on the sum of 1,002 (gives up in 3.6 s), and a plan for a chain of 5,000 resets (4.9 s).
- Odd spellings of `--only`, of numbers and of lines. A file cut short, linked or piped in, a linked console, six runs at once, closed output, output sent to the console itself, and signals while the output is stuck.

### Bugs
1. **Minor: a run that's stuck on its output ends 5 s late after a signal, if standard error is stuck too.**
   - Input: simulate examples/mill.drive. On a terminal that Ctrl-S has stopped, run `apply examples/mill.settings CONSOLE --timeout 1s`, and send it SIGTERM or SIGHUP. A full pipe with `2>&1` does the same.
   - Right answer: it ends after 3 s, since NOTES.md says "If nobody is reading its output, it ends three timeouts after the signal."
   - What it did: it ended after 8.3 s, against 3.0 s when only standard output is stuck. It made no write, and the console was free during the extra time.

### For the owner to decide
I saw each of these. No rule forbids them, but they could hurt.
1. **A file that's cut short is applied as if it were whole.** The first 73 bytes of examples/mill.settings end with `set min_speed = 155`, and no line break. `apply` writes 155 where 1550 was approved, says `The drive matches the file.` and exits 0. Cut after line 7, the file has lost its limits, and min_speed 1550 is sent while max_speed is 1500. Should a file have to show that it's complete?
2. **`--only` can succeed after spoiling a setting that can't be restored until a stop.** With `set a = 2` and `set b = 5, needs stop`, the motor running, and a drive on which writing a resets b to 0, `--only a` reports that b changed and exits 0. If the file declares that reset, the same run is refused, which is NOTES.md's open question. Should an undeclared reset of an unnamed setting fail the run?
3. **The order of the file's lines can decide whether the mill has to stop.** The motor runs, and the drive has a = 0, b = 0, x = 5 and y = 1. With this file, `plan` exits 1 with `the motor has to be stopped to change x, y`. With its first two lines swapped, it plans b and then a, which needs no stop. Should a plan that needs no stop be preferred?

       set a = 1
       set b = 1
       set x = 5
       set y = 1, needs stop
       writing a resets x to 5
       writing b resets x to 0
       writing x resets y to 0

4. **The search can give up on a file of ordinary size that has a safe order.** Of 24,000 files with resets and limits on sums of up to 20 settings, it gave up on 54, each within 3 s. Trying 200 random orders found a safe one for 6 of those, and one of them still does this when cut down to 24 settings, 2 limits and 7 resets. It never gave up where each limit links two settings. Is such a refusal better than a safe plan that may have needless writes?

The owner has already settled these gaps, and they behave as README.md and NOTES.md say:
- Noise that turns max_speed's 1500 into 1700 lets min_speed 1550 through. The read-back then names the broken limit.
- Two settings whose undeclared resets undo each other broke a limit four times, with the motor running, before the run gave up.
- With `a + b <= 100` and both at 70, bringing both to 40 has no safe order.

README.md also names the gap between a reading and its write. A keypad change there let a write break a limit, which was then reported. A motor that started there was sent a `needs stop` setting, and on a drive with no interlock the run exited 0 without a warning. Should the motor be asked about again after such a write?
