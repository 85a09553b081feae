# The Jumbled Skeleton

The Jumbled Skeleton is a web app in which friends write a story together, one at a time, without seeing how the others told it.

A host writes the first three sentences, sends a link to some friends and sets the order of play. On their turn, each friend gets every sentence so far as a shuffled heap of "bones", drags them into the order that seems right, and adds one. The host can give turns a time limit, so that the relay runs itself.

After the last turn, everyone can read each version, and the app draws any of them as a skeleton. Two sentences that follow each other make a joint, and its strength is the number of versions in which they do. The skeleton has gold joints where sentences stayed together, and green bones where they wandered.

## Play a short relay
You need Stet, and Node 22.15 or later. To play both parts yourself, you also need two browsers, or one with a private window.

1. Start the server in this folder. It needs no settings, and saves in data/.

       stet run

2. Once it prints `ready 8080`, open http://127.0.0.1:8080 and press "Create an account". Enter the email `ann@example.com`, the name `Ann` and the password `a-long-password`, and press "Join".
3. The server prints the mail that it would have sent. Yours will have a different code. Enter it under "Code", and press "Join" again.

       mail: not sent, to "ann@example.com": "Your code to join"
       mail:   rhi6-ugu6-f3t7

4. Press "Begin a tale". Call it `The Well`, write the sentences `The owl woke.`, `The bell rang.` and `The key turned.`, and press "Begin the tale".
5. Copy the invitation link, and open it in the other browser. Create an account there in the same way, for `bo@example.com` and `Bo`, and press "Join the relay".
6. As Ann, press "Start the relay".
7. As Bo, write `Nobody came.` under "Your sentence", and drag the bones into this order. Then press "Hand in my version" and "Hand it in".

       The key turned.
       The owl woke.
       The bell rang.
       Nobody came.

8. That was the last turn, so both browsers now show Bo's version as a skeleton. From head to toe, its joints have the strengths 1, 2 and 1. Press "Joints" to see those of both versions:

   | First sentence | Second sentence | Strength |
   |-|-|-|
   | The owl woke. | The bell rang. | 2 |
   | The bell rang. | Nobody came. | 1 |
   | The bell rang. | The key turned. | 1 |
   | The key turned. | The owl woke. | 1 |

Only the first of those is in both Ann's version and Bo's. There's a longer tale to look at, at http://127.0.0.1:8080/example.

## Work on it
    stet run --watch    # serves it at http://127.0.0.1:8081, and rebuilds it as you edit
    stet test           # runs the tests. With --scripts, which needs Python 3, it also tries the built server
    stet prove          # proves the claims

NOTES.md has the rules. The server is in src/. Start at tale.stet, bones.stet and heaps.stet for the game, rules.stet for what every change has to keep to, and access.stet for who sees what. The time limit is in clocks.stet, a tale's name in titles.stet, and the mail in notices.stet and news.stet. The page is in site/src/, and starts at app.stet. What both sides use is in share/.

## What's proved
`stet prove` shows that each of these holds for every input. The proofs take Stet's store and sign-in on trust, and take the app's own word for whether a text can be seen or looks like another. They say nothing of how long a call takes, or of one that panics or is stopped by a check on its save.

These hold for every change, whether a person or a clock makes it, including any that's added later (src/rules.stet):
- A friend's version has every sentence of the one before it exactly once, and one more. An opening has three.
- A new sentence is unlike every other in its tale.
- A version is only saved in its writer's own name, and a friend's only on their turn, which it uses up. Every tale begins with an opening.
- No version is removed without its tale, and none is changed while its relay is running or after it has ended. A relay that nobody has retold can go back to waiting for its host, who may then rewrite the opening.
- Only the host can change a tale's title, reorder the line, choose the time limit, put a reader back, remove someone else, or stop a relay while someone else is still waiting. A friend can only go to the end of the line, or out of it.
- People only join by themselves, and never as the 21st friend, counting readers, after the end, or while they're barred. Whoever is removed is barred until there's a new link.
- A relay only ends once someone has retold it. It then never starts again, and nobody leaves its line or its readers.
- A turn's clock starts when someone gets the bones or the limit changes, and at no other time.
- Nobody misses a turn before its deadline. From then on no version is accepted, and nothing but the miss, or deleting the tale, ends that turn or restarts its clock.
- A first miss sends its writer to the end of the line, and a second makes them a reader. It changes no version and no heap, takes nobody out of the tale, and only ends the relay if it empties the line.
- Misses are only cleared when the host puts a reader back.
- Nobody who hosts 500 tales begins another, and no version or heap is kept without its tale.

These hold for the requests that the page can make today:
- The host can start a tale that's waiting for them, if it has a friend in line.
- Joining only changes the tale that the link is to.
- On their turn and before its deadline, a friend can hand in the bones in any order, with a new sentence in any place, and that order is what's saved. The bones pass to the next in line, and the last turn ends the relay.
- Leaving, or removing someone, only ends a relay if the request says that it may.

These hold for the clock (src/clocks.stet):
- If nobody does anything and the server answers each alarm, a relay with a limit stops after at most two misses for each friend in line. It always has an alarm set for its deadline or sooner, and the next clock starts when a miss is saved. Friends who keep putting off their turns can make it last as long as they like.
- A clock of an hour or more has its reminder due when a quarter of it is left, and a shorter one has none. A reminder is out of date once its clock has stopped or restarted.

These hold for a tale's name (src/titles.stet):
- It's never empty, all spaces or over 80 characters. That doesn't rule out a name made of other characters that can't be seen.
- A tale whose title can be seen goes by that, for everyone. Otherwise its name is made from the opening's first sentence for its host, and for its people once the relay has ended, and is "Untitled tale" for anyone else. No retelling has a say.
- A sentence of up to 60 characters is used whole, if it can be seen.
- A tale's own screen is sent that name.

These keep the versions secret (src/secrecy.stet):
- Until a relay ends, a tale's screen is sent nothing that depends on someone else's version, apart from the heap. Only the friend whose turn it is gets that.
- The shuffle keeps every sentence, and never leaves an earlier version lying in order. Apart from that, the earlier arrangements have no say in how the bones fall. "Known limits" says what someone can learn by seeing several heaps.
- Starting a relay or taking a turn gives no earlier arrangement away, either in how it's refused or in the tale and the version that it saves.
- A tale's screen answers a stranger just as it would if there were no such tale, and gives its invitation code to the host alone.

These hold for the ending:
- Once a relay has ended, the tale's screen is sent every version as it was saved, in the order written and with its writer's name. That's for each of its people, for nobody else, and no sooner.
- A joint's strength is worked out as the number of versions in which its first sentence comes directly before its second. The list of joints has each one that any version has, once, strongest first, and no others.
- Each sentence is traced once, with its writer and its true place in every version since it was added. It has moved if another bone is above it in one version and below it in another, and only then. To have "wandered" means that it has moved, and has been in two parts of the body that are three or more steps apart. The parts are the head, chest, waist, knees and toe.

## What the compiler checks
- Only the functions that src/main.stet lists can look inside a version or a heap, and no query can reach those in src/heaps.stet. Other code could still compare a whole row with a guess, which only the tests would notice.
- Only src/news.stet can look up a member's email address (package.stet).

## What's checked on every save
- Nobody is in a tale twice, so nobody writes twice.
- Nobody with two misses is in line, and nobody with fewer is a reader.
- No version has the very same sentence twice.
- While a relay runs, its saved heap has just the latest version's sentences, and spells out no version.
- The bones are only thrown again for a new version, so starting a relay again tells nobody more about its opening.

## What's only tested
Tests try these on many inputs, but no proof covers them.

Text:
- The app tells rightly whether a text can be seen, and whether two sentences look alike. Several proofs depend on this. It's compared with what Chromium draws for 160 of the likeliest characters to be invisible.
- A good sentence or title is accepted, and is saved as it was typed, once tidied.
- A long first sentence is cut in the right place to make a name.
- Nobody's name, title or sentence moves the text around it on screen, even if an early release saved it, and each version runs the right way.

Play:
- A host with fewer than 500 tales can begin one, and a good link lets someone in.
- Each turn's heap comes from the shuffle, which is fair and differs from tale to tale.
- The server wakes for each alarm.
- Each mail goes when it's due and is dropped once it's out of date, even if an earlier release queued it. Quick changes of the limit send just one.
- The app survives lost replies, crashes, a server that's down at a deadline, stale screens and people acting at once. test/longest_relay.py plays a full tale of 20 friends, with a title and without, on the built server.

Privacy:
- The list of tales, the invitation and the mail call a tale what its screen does, so they only give an opening's first sentence to those who may read it.
- The other queries and mutations give away no version and no tale.
- No email address reaches another person's screen or mail, the app's tables or the log, and a visitor can't tell whether one has an account.
- A half-finished turn is kept until its writer hands it in or signs out, and is shown to nobody else, however two people come and go in one browser.

The page:
- It draws what the server sends and what's worked out from that, including the joints, and where the chest, waist and knees begin. Each screen fits a phone.
- A tale's screen names everyone who is in it, before and after the end.
- It only says that a removal or a leaving may end the relay after it has given a warning.

No test covers the brightness of the zoom buttons, or the time left on a device whose clock is wrong. Those were tried by hand.

## Known limits
The owner has accepted these.
- Since a heap is never an earlier arrangement, a writer can rule out the order that they're handed.
- Someone sees the heaps of several turns if they put off or miss their turn, or leave and join again, and others write meanwhile. They can then tell which bones are new, and so who wrote one if only one friend has. Each heap may also rule out another order of the older ones. Two heaps leave at least four of the opening's six orders, and all twenty leave just one in about 1 tale in 400.
- One person can play with two accounts, and so take another turn, knowing their own version. A host can even join their own tale that way. The host sees who joins, and can remove them.
- Someone with many email addresses can fill the server, with 500 tales for each.
- A letter from another alphabet counts as different, so a Cyrillic "А" can pass for a Latin one. The next writer then gets two bones that look the same, though their joints are counted rightly.
- "It's" and "It’s" count as different, but the flags of Wales and Scotland count as alike.
- Untitled tales can share a name. A friend in two sees "Untitled tale" for both until they end, and so does a host whose long first sentences have no spaces.
- A clock runs while the server is down, so an outage can cost someone their turn for good.
- Friends who keep putting off their turns can outlast any time limit, until the host steps in.
- The host isn't mailed when a relay goes back to waiting because its last friend in line left.
- A finished tale shows people's names as they are now, so a friend can take the host's.
- A half-finished turn only keeps its order through a new heap if a bone had been dragged.

There are also these.
- Nothing stops friends from telling each other what they wrote.
- A half-finished turn waits in the browser's storage while its writer is away, so someone who opens that browser's developer tools could read it.
- A character that some font draws as nothing may still count as seen, so on such a device a name or a bone can look blank. A person's name or a bone that an early release saved blank stays so.
- The download and the mail are plain text, with no marks of direction added. They have every sentence in order, but the program that shows them may split one where two directions meet.

## Stet's parts
The page uses the starter's look, extra/sortable, extra/data_table, extra/zoomable, avatars, icons, dialogs, menus, tabs and toasts. It leaves out extra/diff_view, which compares two texts by their words, where this app follows whole sentences through many. It has no tooltips, since what they'd say is printed beside each bone, and no combobox, since friends join by a link and aren't picked. The time left isn't a widgets/relative_time, which would call 47 hours a day and the last minute "now".

## Putting it online
Stet's pages are experimental. A release starts with no settings, but nobody can sign up until it has the mail settings below, or SMTP=log to print its mail.

For a hosting service, run `stet release --verify --target x86_64-linux-gnu` and then `stet deploy docker`, which adds a Dockerfile and out/backup. Ship everything in out/, and give it these settings. `stet doc DEPLOY BACKUPS` has the rest.
- HOST=0.0.0.0 serves other machines, and PORT is 8080 by default. HOSTS lists the names that people call it by, separated by commas, such as notes.example.com or a router's nas.lan or nas.fritz.box. The server refuses any other, apart from an address or a local name such as localhost.
- STET_BEHIND_PROXY=https says that a proxy in front of it handles TLS. With no proxy, as on a local network, set it to `none`. Passwords and cookies then travel unencrypted.
- DATA is the folder that it saves in, which has to be on a disk that lasts. After the first start, set DATA_THERE=1, so that it won't start empty if that disk is missing. Back it up with `out/backup --from FOLDER --to NEW_FOLDER`, and never with cp.
- SMTP is the mail relay's HOST:PORT, and SMTP_LOGIN is user:password@HOST if it needs a login. MAIL_FROM is the sender's address, and SITE_URL is where a mail's links lead.

Anyone who can reach the site can make an account, and there's no admin to remove one. An earlier release won't start on data that has an untitled tale, nor one from before time limits on any that this one has played on, so take a backup before you upgrade. One that does start leaves the mail that this one had queued unsent. After changing a saved type, run `stet accept` and commit what it writes.
