# Reviews

## 2027-01-09, at ac2e7c8
Two bugs, both in how unusual text is shown. I found no lost data, no panic and no leaked version.

### Bugs
**1. A tale can have a blank name, and a bone can be blank or look just like another.**
- Input: at /new, paste the one character U+FFFC as the title, and write the sentences "Owl.",
  "Owl." followed by U+FFFC, and U+FFFC alone. That character stands in for a picture in copied
  text, and Chromium draws nothing for it.
- Right answer: the title counts as empty, and the second and third sentences are refused. NOTES.md
  says that no tale is ever shown with a blank name, that a sentence with nothing to see is refused,
  and that two are alike if they differ only in characters that can't be seen.
- What happened: all of it was saved. The tale's card and heading show no name, and the first
  writer gets one empty bone and two that both read "Owl." An untitled tale whose first sentence is
  U+FFFC has a blank card too, and the character is accepted as a person's whole name.

**2. A name or a sentence in a right-to-left script pulls the number after it out of place.**
- Input: a host named "דנה" opens a tale with "הינשוף צעק.", "3 goats came." and "The bell rang.",
  and two friends retell it. Two minutes later, look at the list of tales and at Versions.
- Right answer: the card has the name and then "· 2 minutes ago", and "3 goats came." stays in one
  piece. README.md says that nobody's sentence, title or name can turn the text after it backward.
- What happened: from left to right, the card reads "Hosted by 2 ·", the name, and "minutes ago".
  The opening reads "3", the Hebrew sentence, and "goats came." In a version with two Hebrew
  sentences before it, the "3" is on the far side of both.

### For the owner to decide
I saw each of these. NOTES.md allows them, or doesn't say.
- **An outage can cost someone their turn for good.** Di is last in line, with one miss and a
  10-minute limit. The server is down for all but a few seconds of her second clock. When it comes
  back she's a reader and the relay has ended, so the host can't put her back.
- **Friends can outlast any time limit.** Three of them each put off their turn after 9 minutes of
  10, for over two hours, and nobody missed. The host has to remove them, or stop the tale.
- **Untitled tales can't be told apart.** A friend in two of one host's has two called "Untitled
  tale", as the open question in NOTES.md says. The host gets that name too if the first sentence has
  over 60 characters and no spaces, as Chinese or Japanese may.
- **Two different flags can count as one sentence.** "Go" with Wales's flag is refused after "Go"
  with Scotland's, as "The tale already has that sentence". But "It's late." and "It’s late." are
  both accepted.
- **The limits that you've accepted are as described.** A writer who puts off their turn can tell
  which bone the next one added. A host's second account can take a turn, even under a friend's name.
  "Owl." with a Cyrillic "О" is accepted beside the Latin one.

### What I tried that held
- On the built server: about 7,000 random steps in 150 tales, with every person's view compared with
  a model after each, repeated hand-ins and a few kills. Also 100 races of two hand-ins, a removal
  and a leaving, strangers and visitors, the 21st friend, the 501st tale, and titles of 1 MB.
- In Chromium: 13 endings of 1 to 20 friends, with the joints and journeys worked out separately.
  Also double presses, two tabs editing one opening, questions left open while the line changed, a
  hand-in during a restart, a wrong device clock, and an ended session on a shared browser.
- Mail, in real time through a local relay: deferred and refused addresses among good ones, titles
  that look like headers, 3,000 changes of the limit, a restart while mail waited, and a real miss.

I didn't try upgrading from an earlier release, or any browser but Chromium.
