# Notes

## Open questions
The brief leaves these open. Each says what the app does today.

- **Does the host take a turn too?** No, and each friend has one turn. Anyone who went twice would
  already know an earlier arrangement.
- **May a writer reread their own version before the end?** Yes, and nobody else's.
- **May the shuffle happen to be an earlier arrangement?** No. Three bones would fall into the
  host's order one time in six, so such a shuffle is thrown again. The price is that a writer can
  rule out the order that they were handed.
- **May someone see the heaps of several turns?** Yes, if they put off their turn, or leave and join
  again, and others write meanwhile. They can then tell which bones are new, and so who wrote one
  if only one friend has. Each heap may also rule out another order of the older ones. Two heaps
  leave at least four of the opening's six orders, and all twenty leave just one in about 1 tale in
  400. Stopping that would mean that nobody could give up the bones and get them back.
- **May one person play with two accounts?** Nothing stops it, so a host or a writer can take another
  turn, knowing their own version. The host sees who joins, and can remove them. Having the host
  approve each friend would stop the others, but not the host.
- **Who is "everyone" who can read the versions?** The people in that tale, and nobody else.
- **How many tales may one person host?** 500 at a time, ended ones included, since with no limit
  one account could fill the server. Someone with many email addresses still could. Stopping that
  would take an admin, or sign-up by invitation.
- **What is a sentence?** One line of up to 200 characters. The app doesn't judge its grammar, so
  someone can put two short ones on a bone.
- **When are two sentences alike?** When they differ only in extra spaces, in characters that can't
  be seen, or in two forms of one character, such as "…" and "..." or "²" and "2". Capitals and
  accents count. So does a letter from another alphabet, and a Cyrillic "А" can pass for a Latin one.
  The next writer would then get two bones that look the same, though their joints are counted
  rightly. Refusing it would take a table of look-alike letters, which Stet doesn't have.

## Rules that always hold
Who may see and do what:
- Anyone may make an account and host a tale. Nobody is in charge of the whole site.
- Whoever has a tale's invitation link sees its title and its host's name, and may join it until it
  ends. Without the link, a stranger can't tell that the tale exists.
- Everyone in a tale sees who is in it, the order of play, and whose turn it is.
- Only the host sets the order of play, starts the relay, removes someone, ends it early or deletes
  it. A friend can only join the end of the line, go to the end of it, or leave it.
- Nobody is put in a tale but by themselves. A tale has at most 20 friends, and someone who is
  removed can't come back until the host makes a new link.
- Nobody sees another person's email address.
- Nobody who hosts 500 tales begins another. A tale's versions and heap are deleted with it.

The relay:
- A tale opens with three sentences, written by its host.
- Only the friend whose turn it is gets the bones, and only they can hand in a version.
- Nobody has two turns.
- Each version uses every earlier sentence exactly once, and adds exactly one new one.
- A sentence is refused if it and another in its tale would be alike.
- No writer sees an earlier arrangement until the relay ends. A heap doesn't say who wrote its bones
  or when, and never lies in the order of an earlier version.
- The bones are thrown once for each version. A relay that's started again has the same heap, and if
  the opening was rewritten meanwhile, each new sentence lies where the one that it replaced did.
- A version that has been handed in is never changed. The opening can be while the relay is waiting
  for the host to start it.
- The relay ends after the last turn, and then everyone in the tale can read every version.
- A relay that has ended never starts again.
- A joint's strength is the number of versions in which its first sentence comes directly before
  its second. The opening counts as a version.

## Other rules
- Latecomers join the end of the line, even after the start.
- Line breaks, extra spaces and the invisible characters that turn a run of text around are tidied
  out of a sentence, a title or a name. One that has nothing to see is refused.
- A turn has no time limit. Its writer or the host can put it off to the end of the line, and the
  same heap passes on. Dragging the line never takes the bones from someone who is writing.
- Someone who has written can't leave or be removed. Nor can anyone once the relay has ended.
- If the line empties because people leave, the relay ends. If nobody had retold it, it goes back
  to waiting for the host to start it. Whoever would end it by leaving, or by removing someone, is
  warned first, and is refused if it only came to that after they were asked.
- The host can end a relay early once one friend has written. Those left in line can still read it.
- The host can delete a tale at any stage, for everyone.
- A half-finished turn is kept on the writer's device until they hand it in or sign out.
- People are mailed when it's their turn and when a relay ends, unless they did it themselves or have
  switched that off. The mail waits two minutes, and isn't sent if the turn is over by then.
- The first sentence of a version is its head, and the last its toe. Between them, those above
  halfway are the chest, those down to two thirds the waist, and the rest the knees. A bone has
  "wandered" if it has been in two of those that are at least three steps apart, and "drifted" if
  it has moved less.
