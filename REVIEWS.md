# Reviews

## 2027-01-09, at ac2e7c8
Two bugs, both in how unusual text is shown. I found no lost data, no panic and no leaked version.

### Bugs
**1. A tale can have a blank name, and a bone can be blank or look just like another.**
- Input: at /new, paste the one character U+FFFC as the title, and write the sentences "Owl.",
  "Owl." followed by U+FFFC, and U+FFFC alone. That character stands in for a picture in copied
  text, and Chromium draws nothing for it.
- Right answer: the title counts as empty, and the second and third sentences are refused. NOTES.md
  says that no tale is ever shown with a blank name, that a sentence with nothing to see is refused,
  and that two are alike if they differ only in characters that can't be seen.
- What happened: all of it was saved. The tale's card and heading show no name, and the first
  writer gets one empty bone and two that both read "Owl." An untitled tale whose first sentence is
  U+FFFC has a blank card too, and the character is accepted as a person's whole name.

**2. A name or a sentence in a right-to-left script pulls the number after it out of place.**
- Input: a host named "דנה" opens a tale with "הינשוף צעק.", "3 goats came." and "The bell rang.",
  and two friends retell it. Two minutes later, look at the list of tales and at Versions.
- Right answer: the card has the name and then "· 2 minutes ago", and "3 goats came." stays in one
  piece. README.md says that nobody's sentence, title or name can turn the text after it backward.
- What happened: from left to right, the card reads "Hosted by 2 ·", the name, and "minutes ago".
  The opening reads "3", the Hebrew sentence, and "goats came." In a version with two Hebrew
  sentences before it, the "3" is on the far side of both.

### For the owner to decide
I saw each of these. NOTES.md allows them, or doesn't say.
- **An outage can cost someone their turn for good.** Di is last in line, with one miss and a
  10-minute limit. The server is down for all but a few seconds of her second clock. When it comes
  back she's a reader and the relay has ended, so the host can't put her back.
- **Friends can outlast any time limit.** Three of them each put off their turn after 9 minutes of
  10, for over two hours, and nobody missed. The host has to remove them, or stop the tale.
- **Untitled tales can't be told apart.** A friend in two of one host's has two called "Untitled
  tale", as the open question in NOTES.md says. The host gets that name too if the first sentence has
  over 60 characters and no spaces, as Chinese or Japanese may.
- **Two different flags can count as one sentence.** "Go" with Wales's flag is refused after "Go"
  with Scotland's, as "The tale already has that sentence". But "It's late." and "It’s late." are
  both accepted.
- **The limits that you've accepted are as described.** A writer who puts off their turn can tell
  which bone the next one added. A host's second account can take a turn, even under a friend's name.
  "Owl." with a Cyrillic "О" is accepted beside the Latin one.

### What I tried that held
- On the built server: about 7,000 random steps in 150 tales, with every person's view compared with
  a model after each, repeated hand-ins and a few kills. Also 100 races of two hand-ins, a removal
  and a leaving, strangers and visitors, the 21st friend, the 501st tale, and titles of 1 MB.
- In Chromium: 13 endings of 1 to 20 friends, with the joints and journeys worked out separately.
  Also double presses, two tabs editing one opening, questions left open while the line changed, a
  hand-in during a restart, a wrong device clock, and an ended session on a shared browser.
- Mail, in real time through a local relay: deferred and refused addresses among good ones, titles
  that look like headers, 3,000 changes of the limit, a restart while mail waited, and a real miss.

I didn't try upgrading from an earlier release, or any browser but Chromium.

## 2027-01-09, again, at ca23267
I looked where the review above didn't: upgrades, accounts, the turn that's kept on a device, and
touch and keys. Two more bugs, both small. The code hasn't changed, so the two above still stand.

### Bugs
**1. Resetting a forgotten password erases a half-finished turn.**
- Input: on his turn Bo writes "My draft.", and then his session ends (I deleted its cookie). In the
  same browser he follows "Forgot your password?" and the mailed link, sets a password, presses
  "Sign in with it", signs in and opens the tale.
- Right answer: his sentence is still there, as it is if he signs in without a reset. NOTES.md says
  that a half-finished turn is kept until its writer hands it in or signs out. He did neither.
- What happened: the field was empty, with no warning. The turn was on the device until he pressed
  "Sign in with it".
- It's also lost if he's still signed in when he opens the link. "Set password" then shows only
  "Your session has ended." and a sign-in form. Once he has signed in, he's told that the password
  is set and is offered "Sign in with it", which signs him out and erases the turn.

**2. A sentence that an early release saved still turns the others backward.**
- Input: on a build of 2e41d29, Ann opens with "Owl. Bell. Key.", and Bo adds "Hello there." with
  U+202E before "there". Start today's server on that data. Cy hands in Bo's sentence, the opening,
  and "The goat came home." Look at Versions.
- Right answer: Ann's and Cy's sentences read forward. README.md says that nobody's sentence can
  turn the text after it backward, and makes no exception for older tales.
- What happened: Cy's retelling reads "Hello .emoh emac taog ehT .yeK .lleB .lwO .ereht". Such a
  character also gets into an untitled tale's name, and the subject of its mail. This only affects
  a site that ran a release from before 9cc60d8.

### For the owner to decide
I saw each of these. NOTES.md allows them, or doesn't clearly say.
- **An ending doesn't show who can read it.** Zed is still in line when Ann ends the relay early. He
  gets every version, but none of her screens names him any more, and he can't leave. NOTES.md says
  that everyone in a tale sees who is in it.
- **A relay can stop without its host being told.** If the only friend leaves on the first turn, the
  tale goes back to waiting and nobody is mailed. When a miss does the same, the host is.
- **A finished tale's names can be changed.** After the end Bo renames himself "Ann", and his version
  becomes "Ann’s retelling", beside the real Ann's opening.
- **An order is only kept once a bone has been dragged.** Bo likes the heap as it lies, writes his
  sentence and puts off his turn. After Cy's turn he has his sentence, but the bones are in a new order.

### What I tried that held
- Upgrades from 2e41d29, aea4feb and 226fda1, after a clean stop and after a kill, with tales at each
  stage, mail waiting, and old pages left open in the middle of a turn. Going back is refused where
  README.md says, and loses nothing.
- A release on plain HTTP under a local network's name, with a mail relay. A second server on the
  same data is refused, and so is a journal that's cut short or has a bit changed.
- In Chromium: joining with a wrong code or a taken address, changing a name or a password, and
  ordering 23 bones by touch, taps and keys on a phone's screen. Also Japanese input, full storage, a
  slow network, Back between tales and with a question open, nine tabs at once, dragging the line
  while it changed, and a list of 500 running clocks.
- Text that looks like markup or code, such as `</script>`, `%SCRIPTS%` and `__proto__`, on the
  screens, in the search of joints and in the download.

I couldn't try `stet deploy docker` or out/backup, since this toolchain lacks their tools, and
`stet release --verify` passed without verifying for the same reason. I used no browser but Chromium.
