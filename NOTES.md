# Notes

## Open questions about the spec
1. **Which drive?** The spec names no console language, so this project defines one, and simulates a drive that speaks it. A real drive's language would replace src/console.stet.
2. **Should some changes go ahead while others have to wait?** We assume not, since a half-approved set of values was approved by nobody. If the motor runs and any needed change needs it stopped, or if no safe order covers every change, nothing more is written.
3. **May a setting pass through a value that isn't in the file?** We assume not. Two settings that could only move together in small steps are reported as having no safe order.
4. **What if the drive already breaks a limit?** We take the strict reading: after a change, every limit that names the setting has to hold, even one that was broken before. If no single change can mend it, a person has to.

## Rules that must always hold
1. No change is sent that would break a declared limit, given the last values read. That goes for the value as it's typed, and as it's declared to be rounded.
2. A setting that needs a stopped motor is never sent while the motor runs.
3. A drive that already matches, allowing for declared rounding, receives no writes.
4. Only approved values are sent, each to its own setting.
5. Every change is read back before the next is sent.
6. Success is reported only if the last values read match the file and keep its limits.
7. If there's a safe order, it's used. If there's none, that's found out before the first write.
