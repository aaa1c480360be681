# How it works
For each register and slot, a 64-bit mask says which entry values it may be a copy of. Paths meet by
a bitwise or. analysis.stet runs three passes over the call graph, each until nothing changes:

| Pass | Direction | Finds |
|-|-|-|
| effects.stet, with walker.stet | callees first | what each routine leaves in each place |
| arguments.stet | callees first | which entry values are really used, and not just saved |
| results.stet | callers first | which of the values left behind are used |

The last runs twice, side by side. An uncertain read is enough to make a result, but only a certain one
makes an argument of the register that a save's copy came from.

Before them, routines.stet translates each routine into four-byte operations, and routines that
differ only in their addresses share one copy. The supporting addresses depend on the order in which
effects settle, so that order is fixed. Other cores walk routines ahead of their turn, and such a
forecast is used only if what it was made from still holds (forecasts.stet). The later passes read a
short summary of each routine (summary.stet). signature.stet makes a signature from what they settle
and the summary's notes (notes.stet), and the report is written a piece at a time.

Two things get a closer look, in the few routines that call for it. If a routine restores a place and
copies it more than once, saves.stet tells the saves from the copies that are passed on. If it
shares its frame with helpers, frame_helpers.stet tries it with their code spliced into its own. If
that shows a save, the routine keeps that code and the first two passes run again.

An instruction with targets is translated into blocks that choose among direct jumps or calls, so the
passes know nothing of targets. constants.stet finds the targets that are loaded, and drops those
whose `li` some path goes around.

## Words that are easily mixed up
| Word | Meaning |
|-|-|
| left | Said of any copy that's still there at an exit |
| passed on | Said of a restored place's copy that isn't a save |
| may take | Said of a place that could be either a save or an argument |
| doubt | Something unseen may have overwritten a value, so it's at best "unsure" |
| guess | What's supposed of unknown code, such as where a `jr` leaves sp |
| forecast | What a walk that's made ahead of its turn finds |
