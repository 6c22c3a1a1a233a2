# Notes

## Open questions about the spec
None.

## Rules that must always hold
1. No change is sent that would break a declared limit, given the last values read, or whose declared resets would leave a limit on them broken. That goes for the value as it's typed, and as it's declared to be rounded.
2. A setting that needs a stopped motor is never sent while the motor runs, and nor is one that's declared to reset it. That holds even if `--only` leaves out the one that needs the stop.
3. A drive that already matches, allowing for declared rounding, receives no writes.
4. Only approved values are sent, each to its own setting. With `--only`, no setting is written unless it's named.
5. Every change is read back before the next is sent.
6. Success is reported only if the last values read match the file and keep its limits. With `--only`, they have to match every named setting, and keep all of the file's limits.
7. Nothing is written until a safe order has been found for all the changes that are needed.
8. `plan` and `apply` agree about a drive in the same state. If `plan` exits 1, `apply` writes nothing. If it exits 0, `apply` makes exactly that plan's writes and succeeds, so long as the drive takes each value, rounds and resets as declared, and nothing else changes.
9. Once any write has been read back, an `apply` that ends without success names every limit that its last reading shows broken.
10. No write relies on a reading since which the output has been held up for longer than the timeout.
11. Nothing is sent from a settings file that ends in the middle of a line.
12. If the drive still hears, a run that ends on a console fault leaves nothing typed.

## Other rules that a user would notice
These are the ones that neither SPEC.md nor README.md gives.

### The file and the command line
- A file is refused if it has no `set` line, or if its own values break one of its limits, as written or once rounded.
- A `writing` line is checked for its first setting, its second, a repeated pair and being the first to complete a loop, in that order, and after the file's other mistakes.
- A file with any other line break than LF or CR LF inside a line, such as a lone CR, is refused.
- A settings file's last line needs its line break whatever it holds. That comes before the file's other mistakes, even bytes that aren't UTF-8. A byte-order mark alone counts as an empty file.
- Rounding down is toward zero, and up is away from it. A value exactly halfway between steps is refused under plain `rounds to`, since drives differ on which way it goes.
- `--only` takes each name exactly as it's typed, with any spaces. The first wrong one is the first on the command line.
- A `set` line that `--only` doesn't name keeps its place in the file, so messages give its setting there among the watched ones. A `writing` line that begins with it does nothing.

### Planning
- The plan depends only on the file and the listing, and not on whether the motor runs.
- If the first reading breaks limits that no needed change names, `plan` and `apply` give all of those, in the file's order, and print no plan. That comes before "no safe order" and before a running motor, and no side effect is counted on to mend them, even a declared one.
- After a change, every limit that names the setting has to hold, even one that was broken before. If no single change can mend it, there's no safe order.
- No setting passes through a value that isn't in the file, so two that could only move together in small steps have no safe order.
- A reset counts even if it wouldn't change the value: for rules 1 and 2, and as resetting a setting that was already written. It sets off no other reset, and passes on no need for a stop.
- Declared resets, and limits that link three or more changing settings, can need a search. It gives up after 100,000 tries. With resets, a try that leads nowhere counts once more for each 50 settings that are linked, and it also gives up at 10,000 tries deep. It gives up rather than write a setting early, if it can't tell whether that's needed.

### During a run
- No change goes ahead while another has to wait. If the motor runs and any needed change needs it stopped, or if no safe order covers every change, nothing more is written.
- If a side effect breaks a limit that no needed change names, the other changes go on. If it's still broken after them, the run ends with exit code 1.
- Only the value that's sent and its declared resets are judged against the limits, so a write may be repeated after another side effect has broken one.
- If the drive stores something other than the approved value or its declared rounding, that setting is sent again only if it's reset later. The other changes go on, and the run ends with exit code 1.
- A write that the drive refuses is read back, and ends the run. So does a write whose echo, answer or reading fails, and the message says that its setting may have been written, even if Enter was never pressed.
- A listing after a write is its read-back, and the last reading, even if it has no number for some of the file's settings. The write and its side effects are printed, and the run then ends with exit code 1. The reason is the drive's refusal, if there was one, and otherwise those settings.
- A run gives up on a setting that's wrong again after N + 2 writes, where N settings have been seen to change other approved ones. A write that a declared reset has undone doesn't count.
- A side effect on a setting that isn't in the file is reported, and isn't undone. Settings that aren't numbers are ignored, except that a number which comes or goes is reported.

### Messages
- A message names a setting once, however often it's planned.
- "No safe order" is about the first group of linked settings that has none. If the group has resets, it names the writes that are still held up once the safe ones are made, and each limit that those would break.
- Rule 9's limits follow the reason for stopping, which alone sets the exit code. One that the file has twice is given once. A reading that fails doesn't count as the last one, and nor does one after a pause that lacks a setting.
- A report that goes to standard error is whole, even if some of it was printed. A plan, or the line for success, doesn't go there.

### Pauses, signals and the console
- Rule 10 adds up the waits on output since the last reading, and not time spent on the drive or on planning. If the reading after such a pause ends the run, the message names the `set` settings that differ and then the watched ones, each in the file's order. Other settings that changed in the pause aren't reported.
- A signal during such a pause doesn't skip that reading, so the message gives any change that it finds in place of "interrupted".
- SIGTERM, SIGHUP and Ctrl-Z end `apply` between changes, as Ctrl-C does, except that SIGHUP is ignored under nohup.
- A half-typed line at the console is dropped. After any command that gets no proper answer, or a failure to get the first prompt, Ctrl-U is sent once, and its answer isn't waited for.
- The console is locked with flock for the whole run, and a second run is refused at once. It has to be at the drive's speed already, and it's left in raw mode.
