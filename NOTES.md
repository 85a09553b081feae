# Notes

## Open questions
None.

## Rules that always hold
Who may see and do what:
- Anyone may make an account and host a tale. Nobody is in charge of the whole site.
- Whoever has a tale's invitation link sees its title, if it has one, and its host's name, and may
  join it until it ends. Without the link, a stranger can't tell that the tale exists.
- Everyone in a tale sees who is in it, the order of play, whose turn it is, the time limit and the
  time that's left.
- Only the host sets the order of play and the time limit, starts the relay, removes someone, puts a
  reader back in line, ends it early or deletes it. A friend can only join, go to the end of the
  line, or leave.
- Nobody is put in a tale but by themselves. A tale has at most 20 friends, readers included, and
  someone who is removed can't come back until the host makes a new link.
- Nobody sees another person's email address.
- Nobody who hosts 500 tales, ended ones included, begins another. A tale's versions and heap are
  deleted with it.

Names and text:
- On screen, nobody's name, title or sentence splits or reverses anyone else's, or the app's own
  words, whenever it was saved. README.md says which way a version runs.
- No tale is ever shown with a blank name, or one of more than 80 characters. README.md says which
  characters count as ones that can't be seen.
- A title that the host typed is never replaced, except by the host.

The relay:
- A tale opens with three sentences, written by its host, who takes no turn.
- Only the friend whose turn it is gets the bones, and only they can hand in a version.
- Nobody writes twice.
- A half-finished turn is kept on its device until its writer hands it in or presses "Sign out", and
  is shown to nobody else. It outlasts a miss, a session's end, a password reset and someone else's
  use of that browser.
- Each version uses every earlier sentence exactly once, and adds exactly one new one.
- A sentence is refused if it and another in its tale would be alike.
- No writer sees an earlier arrangement until the relay ends, though they may reread their own. A
  heap doesn't say who wrote its bones or when, and never lies in the order of an earlier version.
- The bones are thrown once for each version. A relay that's started again has the same heap, and if
  the opening was rewritten meanwhile, each new sentence lies where the one that it replaced did.
- A version that has been handed in is never changed. The opening can be while the relay is waiting
  for the host to start it.
- The relay ends after the last turn, and then everyone in the tale, and nobody else, can read every
  version.
- A relay that has ended never starts again.
- A joint's strength is the number of versions in which its first sentence comes directly before
  its second. The opening counts as a version.

Time:
- A turn's clock starts whenever someone gets the bones. Choosing a different limit starts it
  afresh, and choosing none stops it. Nothing else affects it.
- Nobody misses a turn before its deadline. From its deadline on it's missed, even if nobody has the
  app open, and it can't be handed in or put off.
- A relay with a limit can't stall. If nobody does anything, it ends or goes back to its host, after
  at most two clocks for each friend in line.
- A miss changes no version and no heap, takes nobody out of the tale, and shows nobody an
  arrangement before the relay ends.
- A friend's misses in a tale are only cleared when the host puts them back in line as a reader.

Known limits, which the owner has accepted:
- Since a heap is never an earlier arrangement, a writer can rule out the order that they're handed.
- Someone sees the heaps of several turns if they put off or miss their turn, or leave and join
  again, and others write meanwhile. They can then tell which bones are new, and so who wrote one
  if only one friend has. Each heap may also rule out another order of the older ones. Two heaps
  leave at least four of the opening's six orders, and all twenty leave just one in about 1 tale in
  400.
- One person can play with two accounts, and so take another turn, knowing their own version. The
  host sees who joins, and can remove them.
- Someone with many email addresses can fill the server, with 500 tales for each.
- A letter from another alphabet counts as different, so a Cyrillic "А" can pass for a Latin one. The
  next writer then gets two bones that look the same, though their joints are counted rightly.
- "It's" and "It’s" count as different, but the flags of Wales and Scotland count as alike.
- Untitled tales can share a name. A friend in two sees "Untitled tale" for both until they end, and
  so does a host whose long first sentences have no spaces.
- A clock runs while the server is down, so an outage can cost someone their turn for good.
- Friends who keep putting off their turns can outlast any time limit, until the host steps in.
- The host isn't mailed when a relay goes back to waiting because its last friend in line left.
- A finished tale shows people's names as they are now, so a friend can take the host's.
- A half-finished turn only keeps its order through a new heap if a bone had been dragged.

## Other rules
- A title is optional, and has up to 80 characters. The host can give one or clear it whenever they
  can edit the opening. One with nothing to see counts as empty, however long it is, and so does any
  such that an early release saved.
- A tale without a title goes by the first sentence of its opening as that now stands, on screens, in
  mail and in the download. That's for its host, and once the relay has ended, for everyone in it.
  For anyone else it goes by "Untitled tale", since that sentence would tell a writer which bone the
  opening begins with.
- As a name, a sentence of up to 60 characters is used whole. A longer one is cut after the last word
  that ends within its first 60, and "…" is added. A word ends at a space. If that leaves nothing to
  see, the tale goes by "Untitled tale".
- Latecomers join the end of the line, even after the start.
- A sentence is one line of up to 200 characters. The app doesn't judge its grammar, so someone can
  put two short ones on a bone.
- Two sentences are alike if they differ only in extra spaces, in characters that can't be seen, or
  in two forms of one character, such as "…" and "..." or "²" and "2". Capitals and accents count.
- Line breaks, extra spaces and the invisible characters that turn a run of text around are tidied
  out of a sentence, a title or a name. Any that an early release saved stay in the data, and are
  left out of screens, mail and the download. A sentence or a person's name that has nothing to see
  is refused.
- A turn's writer or the host can put it off to the end of the line, and the same heap passes on.
  That isn't a miss. Dragging the line never takes the bones from someone who is writing.
- The time limit is none, 10 minutes, 1 hour, 1 day or 3 days. A tale begins with none, and the host
  may change it until the relay ends. The time left also shows in the list of tales, and goes by the
  server's clock.
- At their first miss in a tale, a friend goes to the end of the line, and the same heap passes on.
  If nobody else is in line, they get it again, with a fresh clock. At their second, they leave the
  line and become a reader. Their own screen says so each time.
- A reader is listed as "Ran out of time", and reads the ending with everyone else. Until then they
  can leave or be removed, and the host can put them back at the end of the line. One who leaves or
  is removed, and joins again, is still a reader.
- If the server was down at a deadline, only that turn is missed. The next clock starts when the
  bones really pass.
- In the moment between a deadline and the bones passing, nothing else can end that turn or restart
  its clock. A new limit, an early end, or its writer's leaving or removal is refused, and can be
  tried again.
- Someone who has written can't leave or be removed. Nor can anyone once the relay has ended.
- If the line empties because people leave or miss their turns, the relay ends. If nobody had retold
  it, it goes back to waiting for the host to start it. Whoever would end it by leaving, or by
  removing someone, is warned first, and is refused if it only came to that after they were asked.
- The host can end a relay early once one friend has written. Those left in line can still read it.
- An ending names those who never wrote: first those left in line, in order, as "Didn't get a turn",
  and then the readers. If everyone wrote, it has no such list.
- The host can delete a tale at any stage, for everyone.
- People are mailed when it's their turn and when a relay ends, unless they did it themselves, and
  the host is mailed if a miss sends the tale back to waiting. That mail waits two minutes, and isn't
  sent if it's no longer true by then. The mail for a turn says how long it may take.
- When the host chooses a different limit during a turn, none included, its writer gets that turn's
  mail again. It takes the place of any that hasn't gone yet, so quick changes send one mail, two
  minutes after the last.
- With a limit of an hour or more, the writer is mailed one reminder for each clock, when a quarter
  of it is left, and never after it has stopped. Whoever misses is mailed what became of their turn,
  unless they're out of the tale by the time that it can be sent. Neither of these waits.
- Someone who has switched mail off gets none about their tales.
- The first sentence of a version is its head, and the last its toe. Between them, those above
  halfway are the chest, those down to two thirds the waist, and the rest the knees.
- A bone that's in two or more versions, and never changed sides with any other, "Never moved". It's
  white, and is never the one that "Went farthest". Any other bone has "wandered" if it has been in
  two parts of the body that are at least three steps apart, "drifted" if they're nearer, and
  "stayed" if it kept to one. If none wandered or drifted, "No bone went far."
