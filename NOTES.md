# Notes

## Open questions about the spec
None.

## Rules that must always hold
1. No change is sent that would break a declared limit, given the last values read. That goes for the value as it's typed, and as it's declared to be rounded.
2. A setting that needs a stopped motor is never sent while the motor runs, and nor is one that's declared to reset it. That holds even if `--only` leaves out the one that needs the stop.
3. A drive that already matches, allowing for declared rounding, receives no writes.
4. Only approved values are sent, each to its own setting.
5. Every change is read back before the next is sent.
6. Success is reported only if the last values read match the file and keep its limits. With `--only`, they have to match every named setting, and keep all of the file's limits.
7. Nothing is written until a safe order has been found for all the changes that are needed.
8. If `plan` exits 0, then `apply` makes exactly that plan's writes on that drive and succeeds, so long as it takes each value, rounds and resets as declared, and nothing else changes.
9. If `plan` exits 1, then `apply` on that drive, in the same state, writes nothing.
10. Once any write has been read back, an `apply` that ends without success names every limit that its last reading shows broken.
11. No write relies on a reading since which the output has been held up for longer than the timeout.
12. No write is sent whose declared resets would leave a limit on them broken, given the last values read. That too goes for the value as it's typed and as it's rounded.
13. With `--only`, no setting is written unless it's named.
14. Nothing is sent from a settings file that ends in the middle of a line.
15. If the drive still hears, a run that ends on a console fault leaves nothing typed.

## Other rules that a user would notice
- A file is refused if it has no `set` line, or if its own values break one of its limits, as written or once rounded.
- A `writing` line is refused if its first setting has no `set` line, if its second has no `set` or `watch` line, if its pair was declared before, or if it's the first to complete a loop, in that order. Those are checked after the file's other mistakes.
- With `--only`, a `set` line that isn't named counts as a `watch` line in the same place, in every rule here but rule 2. So the drive still has to list its setting, and messages give it among the watched ones. A `writing` line that begins with it does nothing.
- `--only` takes each name exactly as it's typed, with any spaces. The first wrong one is the first on the command line.
- Lines end with LF or CR LF. A file with any other line break inside a line, such as a lone CR, is refused.
- A settings file's last line needs its line break too, whatever it holds. That comes before the file's other mistakes, even bytes that aren't UTF-8. A byte-order mark alone counts as an empty file. A drive file's last line needs no line break.
- If the first reading breaks limits that no needed change names, `plan` and `apply` give all of those, in the file's order, and exit 1 with no plan and no writes. That comes before "no safe order" and before a running motor, and no side effect is counted on to mend them, even a declared one.
- After a change, every limit that names the setting has to hold, even one that was broken before. If no single change can mend it, there's no safe order.
- If a side effect breaks a limit that no needed change names, the other changes go on. If it's still broken after them, the run ends with exit code 1.
- Only the value that's sent and its declared resets are judged against the limits, so a write may be repeated after another side effect has broken one.
- A reset counts even if it wouldn't change the value: for rules 2 and 12, and as resetting a setting that was already written. It sets off no other reset, and passes on no need for a stop.
- A plan only writes a setting that doesn't match at its turn, and ends with all of them matching. It may count on a reset to mend a setting or to make room for a write.
- If some safe plan never resets a setting that it has already written, the plan is one of those. Otherwise no single write can be left out of it.
- The plan depends only on the file and the listing, and not on whether the motor runs.
- A message names a setting once, however often it's planned.
- If the drive doesn't reset as declared, `apply` plans again by the same rules, and that's no failure. It prints `New plan:` only if writes are left and they differ from the old plan's.
- Rule 10's limits follow the reason for stopping, in the file's order, each as `, and the drive breaks LIMIT`. One that the file has twice is given once. They don't change the exit code. A limit on a setting with no number isn't called broken. A reading that fails doesn't count as the last one, and nor does one after a pause that lacks a setting.
- A listing after a write is its read-back, and the last reading, even if it has no number for some of the file's settings. The write and its side effects are printed, and the run then ends with exit code 1. The reason is the drive's refusal, if there was one, and otherwise those settings.
- Rule 11 adds up the waits on output since the last reading, and not time spent on the drive or on planning. The drive is then read again, but only if there's a write left. The run ends if a `set` or `watch` setting differs, and names the `set` ones and then the watched ones, each in the file's order. Other settings that changed in the pause aren't reported.
- A signal during such a pause doesn't skip that reading, so the message gives any change that it finds in place of "interrupted".
- Otherwise each reading is taken once, and doesn't expire.
- No change goes ahead while another has to wait. If the motor runs and any needed change needs it stopped, or if no safe order covers every change, nothing more is written.
- No setting passes through a value that isn't in the file, so two that could only move together in small steps have no safe order.
- Rounding down is toward zero, and up is away from it. A value exactly halfway between steps is refused under plain `rounds to`, since drives differ on which way it goes.
- If the drive stores something other than the approved value or its declared rounding, that setting is sent again only if it's reset later. The other changes go on, and the run ends with exit code 1.
- A write that the drive refuses is read back, and ends the run. So does a write whose echo, answer or reading fails, and the message says that its setting may have been written, even if Enter was never pressed.
- A run gives up on a setting that's wrong again after N + 2 writes, where N settings have been seen to change other approved ones. A write that a declared reset has undone doesn't count.
- A side effect on a setting that isn't in the file is reported, and isn't undone. Settings that aren't numbers are ignored, except that a number which comes or goes is reported.
- Declared resets, and limits that link three or more changing settings, can need a search. It gives up after 100,000 tries and says so. With resets, a try that leads nowhere counts once more for each 50 settings that are linked, and it also gives up at 10,000 tries deep. It gives up rather than write a setting early, if it can't tell whether that's needed.
- "No safe order" is about the first group of linked settings that has none. If the group has resets, it names the writes that are still held up once the safe ones are made, and each limit that those would break.
- Enter is pressed only once the drive has echoed the whole command correctly. A half-typed line at the console is dropped. After any command that gets no proper answer, or a failure to get the first prompt, Ctrl-U is sent once, and its answer isn't waited for.
- The console is locked with flock for the whole run, and a second run is refused at once. Its speed is left as it was, and it's left in raw mode.
- SIGTERM, SIGHUP and Ctrl-Z end `apply` between changes, as Ctrl-C does, except that SIGHUP is ignored under nohup. If nobody is reading its output, it ends three timeouts after the signal, and any write's report that was held up goes to standard error.
- A report that goes to standard error is whole, even if some of it was printed. A plan, or the line for success, doesn't go there.
