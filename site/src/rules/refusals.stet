// Every reason that the desk can have for saying no.
pub table Refusal      | message: Str {
  gone                 | "That record isn't there any more."
  changed_meanwhile    | "This was changed in another tab. Cancel, and open it again."
  date_unconfirmed     | "Nothing can be changed until the device's date is confirmed or corrected."
  name_blank           | "Enter a name."
  name_taken           | "That name is already in use."
  not_in_good_standing | "They can't borrow while they're suspended or have something overdue."
  suspended            | "Their membership is suspended."
  not_available        | "That copy isn't free for them to take."
  not_set_aside        | "That copy isn't set aside for them any more."
  no_reminder          | "They don't have to be told any more."
  not_lent             | "That copy isn't on loan to them."
  not_in_library       | "That copy is out on loan."
  others_waiting       | "That would leave an eligible member waiting without a copy."
  full_period_left     | "This loan already has a full period to run."
  due_in_past          | "A due date can't be before today."
  due_too_far          | "Choose a day that's no more than 365 days from today."
  due_unchanged        | "That's when it's already due."
  already_waiting      | "They're already in this line."
  already_borrowing    | "They already have one of these on loan."
  not_waiting          | "They aren't in this line."
  pause_already_over   | "Choose a day after today."
  member_is_active     | "Check in their tools and take them out of their lines first."
  kind_is_wanted       | "Check in its copies and empty its line first."
  no_open_weekday      | "Choose at least one weekday."
  closure_in_past      | "A closure can't start before today."
  closure_backward     | "A closure can't end before it starts."
  closure_too_far      | "A closure can't end more than 365 days from today."
  out_of_numbers       | "These records have no number left for another."
}
