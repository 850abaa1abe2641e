// The rules are in rules/, the saved library is in state.stet, and each screen is in views/.
import calls { CallError }
import ./state
import ./views/history
import ./views/layout { Layout }
import ./views/member_page
import ./views/members
import ./views/pegboard
import ./views/settings
import ./views/today
import ./views/tool_page

// The computer may have slept through midnight, so the desk catches up before it heeds a press.
claim before state.apply(_, _) { state.catch_up called }
claim before state.undo_step() { state.catch_up called }

// Nothing else saves a library, so new code can't go around the check on the device's date.
claim never uses Storage.set except [
  state.change,
  state.restore,
  state.confirm_day,
  state.set_practice,
  state.keep_first_mode,
]

view NotFound(error: CallError) at else in Layout {
  <title>"Not found · Lending Desk"</title>
  <h1>{error.message}</h1>
  <p><a href="/">"Back to the desk"</a></p>
}
