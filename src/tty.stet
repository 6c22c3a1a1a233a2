// Terminal modes, for both ends of a console.
import exec { TerminalModes }

// Returns modes in which the kernel passes bytes as they are. Its echo matters most: left on, it
// would send a drive's own output back to it as commands.
pub fn raw(take modes: TerminalModes) -> TerminalModes {
  modes.set([:brkint, :parmrk, :istrip, :inlcr, :igncr, :icrnl, :ixon, :ixoff], false)
  modes.set([:opost, :isig, :icanon, :echo, :echonl, :iexten], false)
  modes.set([:cread, :clocal], true)
  modes.set_character(:min, 1)
  modes.set_character(:time, 0)
  modes
}
