# The Jumbled Skeleton

A relay story for friends. The host writes three sentences, sends a link and sets the order of play. Each friend gets every sentence so far as a heap of loose bones, drags them into order and adds one. After the last turn everyone can read each version, and the app draws any of them as a skeleton: gold joints where sentences stayed together, and green bones where they wandered. There's a finished one at /example.

    stet run --watch    # serves it at http://127.0.0.1:8081, and prints the codes that it would mail
    stet test           # runs the tests. With --scripts, it also tries the built server
    stet prove          # proves the claims

It needs Node 22.15 or later, and one script needs Python 3. `stet run` needs no settings and no data. A release starts without them too, but nobody can sign up until it has the mail settings below, or SMTP=log to print its mail. To play alone, sign up twice, in two browsers.

NOTES.md has the rules. The server is in src/: start at tale.stet and bones.stet for the game, rules.stet for what every change has to keep to, and access.stet for who sees what. The page is in site/src/, and starts at app.stet.

## What's proved
These take Stet's store and sign-in on trust. The first four hold for every mutation, including any that's added later.
- A friend's version has every sentence of the one before it exactly once, and one more. An opening has three.
- A version is only saved in its writer's own name, and a friend's only on their turn. Once the relay has started, no version is changed, or removed without its tale.
- Only the host can reorder the line, remove someone else from it, or stop a relay while someone is still waiting. A friend can only go to the end of the line, or out of it.
- A relay that has ended never starts again.
- Until a relay ends, what one person wrote in their version makes no difference to what the tale's screen is sent for another, apart from the heap. The heap makes no difference for anyone but the friend whose turn it is (src/secrecy.stet). No other query can look inside someone else's version before the end.
- Once a relay has ended, the tale's people can get as many versions as there were writers. Nobody else gets that list, and nobody gets it sooner.
- The shuffle keeps every sentence, and never returns an order that has an earlier version in it unbroken.
- A joint's strength is worked out as the number of versions in which its first sentence comes directly before its second.

## What's checked on every save
- Nobody is in a tale twice, so nobody has two turns.
- No two sentences of a version are alike.
- The saved heap has just the latest version's sentences, and spells out no version.

## What's only tested
- That the shuffle is fair, and tells no more of the last arrangement than that it isn't this one.
- That a fair turn is accepted and passes the bones on, that the last one ends the relay, and that each version is shown under the right name.
- Invitations, the mail, and that a stranger can't see who is in a tale.
- Everything on the page: which joints are listed, how far a bone wandered, and the drawings.
- Lost replies, crashes, stale screens and people acting at once. test/longest_relay.py plays a full tale of 20 friends on the built server.

Nothing stops a host from joining their own tale with a second account, or friends from telling each other what they wrote.

## Stet's parts
The page uses the starter's look, extra/sortable, extra/data_table, extra/zoomable, avatars, icons, dialogs, menus, tabs and toasts. It leaves out extra/diff_view, which compares two texts by their words, where this app follows whole sentences through many. It has no tooltips, since what they'd say is printed beside each bone, and no combobox, since friends join by a link and aren't picked.

## Putting it online
Stet's pages are experimental.

For a hosting service, run `stet release --verify --target x86_64-linux-gnu` and then `stet deploy docker`, which adds a Dockerfile and out/backup. Ship everything in out/, and give it these settings. `stet doc DEPLOY BACKUPS` has the rest.
- HOST=0.0.0.0 serves other machines, and PORT is 8080 by default. HOSTS lists the names that people call it by, separated by commas, such as notes.example.com or a router's nas.lan or nas.fritz.box. The server refuses any other, apart from an address or a local name such as localhost.
- STET_BEHIND_PROXY=https says that a proxy in front of it handles TLS. With no proxy, as on a local network, set it to `none`. Passwords and cookies then travel unencrypted.
- DATA is the folder that it saves in, which has to be on a disk that lasts. After the first start, set DATA_THERE=1, so that it won't start empty if that disk is missing. Back it up with `out/backup --from FOLDER --to NEW_FOLDER`, and never with cp.
- SMTP is the mail relay's HOST:PORT, and SMTP_LOGIN is user:password@HOST if it needs a login. MAIL_FROM is the sender's address, and SITE_URL is where a mail's links lead.

Anyone who can reach the site can make an account, and there's no admin to remove one. After changing a saved type, run `stet accept` and commit what it writes.
