# Reviews

## 2027-01-08, of e9dbe1c

I used the built site in Chromium. Each case starts from a fresh practice library on Monday,
March 1, 2027.

### Bugs

**1. An inch mark runs several pieces together into one.**

- Input: in Add a tool, type `10" blade, Guard, Wrench,` in Loose pieces, and save. Lend the copy,
  and press Check in.
- Right: three pieces, each with its own box. The field says "Put a comma after each", SPEC.md has
  the volunteer check off the pieces, and sizes in inches are ordinary at a tool library.
- Seen: it's saved without warning, and check-in has one box, `10" blade, Guard, Wrench,`. So a
  missing guard can't be recorded by itself. The box is ticked for all three, or the repair note
  calls all three missing. Likewise `1/2" socket, 3/8" socket, 6" extension, Ratchet, Case,` gives two
  pieces for five. The tool's page joins pieces with commas, so the list looks right there. Pressing
  Enter after each piece works.

**2. The Check in, Pause and Renew forms save over another tab's change.**

- Right: in each case below, tab A's form is refused. README.md says "A form isn't saved if another
  tab has changed its record since it was opened", and the due date's form does refuse.
- In tab A, open Check in for Orbital sander #1 and tick Dust bag. In tab B, check that copy in, and
  lend it to Rosa again. In A, press Put it on the shelf. Seen: her new loan, due Mon, Mar 8, is
  ended, and the copy that she took home is "On the shelf".
- In tab A, open Pause for June on the drill's page. In tab B, pause her until March 10. In A, press
  Pause the wait, with no date. Seen: "Paused until Wed, Mar 10" becomes "Paused", without warning,
  so copies will go on passing over her after March 10.
- In tab A, open Renew for Orbital sander #1. In tab B, change its due date to March 2. In A, press
  Renew the loan. Seen: it's saved, and is due Mon, Mar 8.

**3. A doubled space gives two members the same name.** This one is minor.

- Input: add a member as `Hal  Lindqvist`, with two spaces.
- Right: "That name is already in use", as it is for other capitals. README.md says that no two
  members share a name, and volunteers pick them by name.
- Seen: Members and the Lend list each show "Hal Lindqvist" twice. Lend the mower, type `Hal` and
  press Enter, and it's "With Hal Lindqvist", though the real Hal is overdue and can't borrow.

### For the owner to decide

README.md gives each of these as a rule or a gap. I saw each one, and each could hurt someone.

- **A short pause lets a borrower keep a tool for a year.** Pause Rosa's wait for the tent until
  March 2, and Dev's due date can be changed to February 29, 2028. The form doesn't mention her. The
  next day she's "Next up · expected Feb 29, 2028".
- **A due date that's made too early can't always be put right.** Change Edith's drill from March 3
  to March 1, and reload. Undo is gone, and March 3 is refused because people are waiting, so she'll
  be overdue tomorrow. The form gave no warning of that.
- **An overdue loan can't get any new date while someone waits,** not even today, as with Hal's saw.
  The ticket allows a date "earlier or later", but also keeps the rules in Settings.
- **A member who was told can lose their copy with no reminder.** Add three pressure washers. Retire
  #1, which Rosa was told about, and she gets #5. Retire #5, and she has none, but Today doesn't say
  to call her.
- **A device's date that's up to 21 days late costs people their pickups.** With the clock ten days
  ahead for one check-in, and then corrected, Sam is "Paused after missing a pickup" on March 1. His
  ladder, which was his until March 4, has gone to June.
- **A day can't be closed afterward,** so a snow day that's entered the next morning is refused, and
  that day's loans and pickups get no more time.

### Tried, with no bug found

- Several thousand random presses, with the saved records checked after each for idle copies, jumped
  places, dates on closed days and loans made longer while someone waits, and "Next up" on screen.
- The limits of a due date, half-typed and impossible dates, double clicks, shortcuts inside forms,
  stale buttons after midnight, and names with markup or in other scripts.
- Backups that were empty, cut short, restored twice and downloaded again. Full storage warns, and
  Undo still works. After the browser was killed, every change came back, on that day or the next.
- Each kind of screen at 320, 390 and 1280 pixels.
- 3,000 members, 2,000 loans and a line of 300. Nothing took over about 3 seconds.

## 2027-01-08, second review, of 816db57

The code is the same as above, so those three bugs are still open. I used the built site in Chromium,
and looked where the first review hadn't. Cases start from a fresh practice library on Monday,
March 1, 2027.

### Bugs

**4. In Find, a space after a name hides that tool or member, and Enter can then make a loan.**

- Input: check in Family tent #1, complete, so that it's set aside for Rosa. Press Find, type `tent`
  and a space, and press Enter. A phone's keyboard usually adds that space after a suggested word.
- Right: the tent's page opens and nothing changes, as it does without the space. README.md says that
  Find finds anything, and the Lend list and the search in Members both ignore such a space.
- Seen: the tent isn't listed, and the only match is "Hand Family tent #1 to Rosa Delgado". Enter
  saves "Rosa Delgado borrowed Family tent #1, due Thu, Mar 11", though the tent is still in the
  library. A toast says so, and Undo takes it back. Likewise `Lawn mower`, `Hal Lindqvist` and
  `Sam Rivers`, each with a space after it, give "No matches".

**5. A long email runs off a member's page on a small phone.** This one is cosmetic.

- Input: add Chris Montgomery, with `christopher.montgomery@example.org`, and open his page at 320
  pixels wide.
- Right: it fits, as Today and a tool's page do with a far longer address.
- Seen: the page is 351 pixels wide and scrolls sideways, with the end of the address out of sight.

### For the owner to decide

I saw each of these. They look deliberate, but each could hurt someone.

- **An old backup replaces newer records for good, and the question doesn't give its date.** Download
  a backup, lend a rake ten days later, and restore. The question gives only the backup's numbers of
  members and tools, which are the same as the library's. The loan is gone, with no Undo.
- **A member who was never told still misses their pickup.** Skip four days without ticking Told for
  Sam's ladder. His wait is paused until he resumes it, and Today no longer mentions him, so nobody
  is prompted to call. The ladder goes on the shelf.
- **Enter lends to a name that merely contains what was typed.** Add Bassam Ali and Michal Novak. In
  Lend, `Sam` and Enter lends to Bassam, not Sam Rivers. `Hal` and Enter lends to Michal, though
  Hal Lindqvist is listed first, since he can't borrow.
- **Looking up a copy by its tag can lend it.** In Find, `Step ladder #1` and Enter hands it to Sam,
  with no question. `Lawn mower #1`, which is on the shelf, finds nothing.
- **A mistyped closure outlasts its removal.** Close March 1 to December 3, reload, and remove the
  closure. Seven loans and both pickups stay at December 4. Each loan can be changed by hand, but a
  pickup's last day can't, so Sam's ladder is kept nine months while June waits, unless he gives it up.
- **Real records that are entered in the practice library can't be backed up.** It's the one that the
  page opens on. Download a backup gives the empty own library there, under the usual file name, and
  Start practice over erases them with no question and no Undo.
- **A piece that's listed during a loan counts against the borrower.** Add `Manual` to Orbital sander
  #1 while Rosa has it. When she returns all that she took, the logbook has her returning it with
  "Missing: Manual", unless the volunteer ticks a piece that isn't there.

### Tried, with no bug found

- Double clicks and double taps whose second half lands in the dialog that the first one opened.
- Correcting, removing and pasting pieces, 120 at once, and saving with one half typed.
- Loan periods such as `2 weeks`, `7.5` and `1e2`. Searching and sorting Members and the Logbook.
- Blocked storage, and full storage with two tabs. The tab whose save failed keeps warning, and
  doesn't save over the other's work, though it stops showing it.
- A backup from a tab that was brought back by Back, and backups with a byte order mark, other line
  ends, their text twice, or a member's id twice.
- Going offline, time zones from UTC-11 to UTC+14, Thai, Persian and German settings, dark mode, and
  checking in 40 pieces on a phone that's held sideways.
- 500 copies of one tool, with 150 closures. Nothing took over about a second.
