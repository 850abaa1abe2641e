// What the desk promises, with a file in promises/ for each subject. `Desk` and `Desk.apply` claim
// most of these. They repeat some of the code on purpose, so that a slip there can't also change
// what's claimed.
//
// Only claims use them. Those that `Desk` claims are plain functions and not spec functions, since
// saved records are tested against them as they're read.
import unicode { name_key }
import ./basics { Day, KindId, MemberId, Period, last_day }
import ./commands { Command, Request }
import ./holds
import ./items { Hold, Inspection, Item, Loan }
import ./kinds { Kind }
import ./lines { Line, Wait }
import ./opening { Opening, Weekday, weekday_of }
import ./positions { Status }
import ./records { Member, Records }

part promises/allowed, promises/on_file, promises/names, promises/forms
part promises/copies, promises/loans, promises/opening_days
part promises/lines, promises/turns, promises/pickups, promises/reminders

// What a command asks of one kind of tool, if anything.
pub spec fn request_for(command: Command, id: KindId) -> Request? {
  if command is :for_kind(asked, request) and asked == id { request } else { none }
}
