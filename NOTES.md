# Notes

## Open questions
None.

## Rules that always hold
Who may see and do what:
- Anyone may make an account and host up to 500 tales, ended ones included. Nobody is in charge of
  the whole site.
- Whoever has a tale's invitation link sees its name and its host's, and may join the end of its line
  until it ends. Without the link, a stranger can't tell that the tale exists.
- Nobody is put in a tale but by themselves. A tale has at most 20 friends, and someone who is
  removed can't come back until the host makes a new link.
- Everyone in a tale sees who is in it, the order of play, whose turn it is, the time limit and the
  time that's left.
- Only the host sets the order of play and the time limit, starts the relay, removes someone, ends it
  early or deletes it. A friend can only join, go to the end of the line, or leave.
- Deleting a tale, which the host can do at any stage, deletes its versions and heap for everyone.
- Nobody sees another person's email address.

The relay:
- A tale opens with three sentences, written by its host, who takes no turn.
- Only the friend whose turn it is gets the bones, and only they can hand in a version. Nobody writes
  twice.
- Each version uses every earlier sentence exactly once, and adds exactly one new one.
- A version that has been handed in is never changed. The opening and the title can be while the
  relay is waiting for the host to start it.
- No writer sees an earlier arrangement until the relay ends, though they may reread their own. A
  heap doesn't say who wrote its bones or when, and never lies in the order of an earlier version.
- The bones are thrown once for each version. A relay that's started again has the same heap, and if
  the opening was rewritten meanwhile, each new sentence lies where the one that it replaced did.
- A half-finished turn is kept on its device until its writer hands it in or presses "Sign out", and
  is shown to nobody else. It outlasts a miss, a session's end, a password reset and someone else's
  use of that browser.
- The relay ends after the last turn, and never starts again. Everyone in the tale, and nobody else,
  can then read every version.
- A joint's strength is the number of versions in which its first sentence comes directly before
  its second. The opening counts as a version.

Time:
- A turn's clock starts whenever someone gets the bones. Choosing a different limit starts it
  afresh, and choosing none stops it. Nothing else affects it.
- **A miss** happens at a turn's deadline and never before, even if nobody has the app open. From
  then until the bones pass, anything else that would end that turn or restart its clock is refused.
  If the server was down, only that turn is missed, and the next clock starts when they really pass.
  - At their first miss in a tale, a friend goes to the end of the line, and the same heap passes on.
    If nobody else is in line, they get it again. At their second, they become a reader. Their own
    screen says so each time.
  - It changes no version and no heap, takes nobody out of the tale, and shows nobody an arrangement
    before the relay ends.
- **A reader** is out of the line, is listed as "Ran out of time", counts among the 20 friends, and
  reads the ending with everyone else. Until then they can leave or be removed, and are still a reader
  if they join again. Only the host can put them back, at the end of the line, and nothing else clears
  a friend's misses.
- A relay with a limit can't stall. If nobody does anything, it ends or goes back to its host, after
  at most two clocks for each friend in line.

Names and text:
- **A tale's name** is never blank or over 80 characters, and is the same on a person's screens, in
  their mail and in their download.
  - It's the title, if the host typed one. Only the host can change or clear that.
  - Otherwise it's the first sentence of the opening as that now stands, for the host, and once the
    relay has ended, for everyone in it. A sentence of over 60 characters is cut after the last word
    that ends within its first 60, and "…" is added. A word ends at a space.
  - It's "Untitled tale" if that leaves nothing to see, and for anyone else, since the sentence would
    tell a writer which bone the opening begins with.
- A sentence is refused if it and another in its tale would be alike: if they differ only in extra
  spaces, in unseen characters, or in two forms of one character, such as "…" and "..." or "²" and
  "2". Capitals and accents count.
- On screen, nobody's name, title or sentence splits or reverses anyone else's, or the app's own
  words, whenever it was saved.

## Other rules
Typed text:
- A sentence is one line of up to 200 characters, a title has up to 80, and a person's name up to 40.
  The app doesn't judge grammar, so someone can put two short sentences on a bone.
- Line breaks, extra spaces and the invisible characters that turn a run of text around are tidied
  out of what's typed. Any that an early release saved stay in the data, and are left out of screens,
  mail and the download.
- **An unseen character** is one that Unicode calls a space, a control, a format character or
  ignorable, or is the blank Braille cell (U+2800) or the stand-in for a picture (U+FFFC). A sentence
  or a person's name that has no other kind is refused. Such a title counts as none, however long it
  is and whenever it was saved.
- Each name, title and sentence is laid out in the direction of its first letter. A version's
  sentences follow each other from right to left if more of them begin with a right-to-left letter
  than with any other letter, and otherwise from left to right. One that runs the other way moves to
  the next line whole.

The line:
- A turn's writer or the host can put it off to the end of the line, and the same heap passes on.
  That isn't a miss. Dragging the line never takes the bones from someone who is writing.
- The time limit is none, 10 minutes, 1 hour, 1 day or 3 days. A tale begins with none, and the host
  may change it until the relay ends. The time left also shows in the list of tales, and goes by the
  server's clock.
- Someone who has written can't leave or be removed. Nor can anyone once the relay has ended.
- If the line empties because people leave or miss their turns, the relay ends. If nobody had retold
  it, it goes back to waiting for the host to start it. Whoever would end it by leaving, or by
  removing someone, is warned first, and is refused if it only came to that after they were asked.
- The host can end a relay early once one friend has written.

Mail, which anyone can switch off for all their tales:
- People are mailed when it's their turn and when a relay ends, unless they did it themselves, and
  the host is mailed if a miss sends the tale back to waiting. That mail waits two minutes, and isn't
  sent if it's no longer true by then. The mail for a turn says how long it may take.
- When the host chooses a different limit during a turn, none included, its writer gets that turn's
  mail again. It takes the place of any that hasn't gone yet, so quick changes send one mail, two
  minutes after the last.
- With a limit of an hour or more, the writer is mailed one reminder for each clock, when a quarter
  of it is left, and never after it has stopped. Whoever misses is mailed what became of their turn,
  unless they're out of the tale by the time that it can be sent. Neither of these waits.

The ending:
- It names those who never wrote: first those left in line, in order, as "Didn't get a turn", and
  then the readers. If everyone wrote, it has no such list.
- The first sentence of a version is its head, and the last its toe. Between them, those above
  halfway are the chest, those down to two thirds the waist, and the rest the knees.
- A bone that's in two or more versions, and never changed sides with any other, "Never moved". It's
  white, and is never the one that "Went farthest". Any other bone has "wandered" if it has been in
  two parts of the body that are at least three steps apart, "drifted" if they're nearer, and
  "stayed" if it kept to one. If none wandered or drifted, "No bone went far."
