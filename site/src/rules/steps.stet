// Steps toward the promises, which only the prover needs. Nothing here runs, or is promised to
// anyone.
//
// A command has two stages. `commands.carry_out` turns the records `before` into those `between`,
// and settling the lines turns those into the records `after`. The spec functions here say what one
// stage does, and the lemmas join the stages up.
import ./basics { Day, KindId, MemberId }
import ./commands { Command, Request }
import ./holds
import ./items { Hold, Loan }
import ./kinds { Kind }
import ./lines { Line }
import ./opening { Opening }
import ./promises
import ./records { Records }
import ./stocks { Stock }

part steps/commands, steps/settling, steps/both_stages
part steps/due_dates, steps/next_up, steps/opening_days, steps/reminders
