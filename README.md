# Third Jar From the Left

A kitchen check-out for helpers that tells a blind cook, in plain text, which containers are no longer where her fingers expect them.

> Spice shelf, third from the left, now holds sugar instead of salt. They feel alike. Look for salt second from the left.

The cook lists her shelves, notes which containers feel alike, and invites her helpers and housemates. Before they leave, they report what they moved, added or used up, or confirm that nothing changed. Her first screen is the report: the mix-ups, then anyone who hasn't checked out, then each shelf's changes. She can accept what she has read as the new normal. NOTES.md has the rules.

    stet run --watch    # serves it at http://127.0.0.1:8081, and prints the mail that it would send
    stet prove          # proves the claims
    stet test           # runs the tests, which need Node 22.15 or later, and Chromium

It needs no settings. Create an account with the code that's printed, and press "Set up my kitchen". To try a helper's side, invite a second address and sign up with it in a private window.

## What's proved
For every mutation, including any that's added later (src/state.stet):
- Only the cook changes what's normal. Nobody but her and the people she has let in changes her kitchen.
- Only she invites people. They come in only by an unexpired invitation to their address, and only they or she can end that.
- A visitor who changes the shelves has an open visit afterward, and nobody but they or the cook can end one.
- A report's revision number never comes to stand for other shelves.
- Nothing in the history is changed or removed.

For the functions that work out the report and accept it:
- Accepting a revision makes normal exactly the shelves that it stood for, and leaves the current ones alone. That the page sends the revision which it loaded is only tested.
- Positions are counted from the left. Placing a container puts it at the position given and nowhere else, loses no other, and keeps the others in order. That each reported change places the right one is only tested.
- The list of differences has every container that's in a spot where she doesn't expect it, moved or only shifted, and every one that was emptied, refilled or is gone. Each new spot that it gives is right.
- The list of mix-ups has exactly the spots where she expects one container and there's another, with a different name, that feels alike or whose feel is unknown.
- The report's list of visitors has every open visit.
- Her own move, addition or using up doesn't change what's normal on a shelf that has changes she hasn't accepted, and she can't remove such a shelf.

Kitchens and their history are private rows. A query can open a kitchen only for its cook or someone she has let in, and the history only for her.

## What's only tested
Turning those lists into sentences, their order, keeping the groups that feel alike, and everything on the page. The sentences are compared with hand-written ones, and with a plain model over random series of moves and acceptances. It's also only tested that a helper can't tell who else has checked in, that someone who reported a change can't say that nothing changed, and what happens with stale screens, simultaneous reports, lost replies and crashes.

The tests check labels, roles and focus, but **nobody has tried it with a real screen reader.** The app knows only what people tell it.

## The code
Start with src/arrangement.stet, differences.stet, findings.stet and kitchen.stet, which are plain functions. src/state.stet has the saved data and its rules, and src/access.stet says who may see what. src/routes.stet lists the files that the screens in site/src/ call. After changing a saved type, run `stet accept`.

The page uses Stet's look, icons, dialog, toasts, relative_time, MultiSelect and, for a visitor's shelves, extra/sortable. It leaves out these:
- extra/sortable on the cook's own shelves, where a handle on every jar would double what she has to listen through.
- extra/data_table and extra/diff_view, since the report and the history are sentences to hear in order.
- A combobox for shelves and positions, which are short lists that a plain select suits.
- widgets/shortcuts, whose keys would compete with a screen reader's own.

## Putting it online
Stet's pages are experimental.

For a hosting service, run `stet release --verify --target x86_64-linux-gnu` and then `stet deploy docker`, which adds a Dockerfile and out/backup. Ship everything in out/, and give it these settings. `stet doc DEPLOY BACKUPS` has the rest.
- HOST=0.0.0.0 serves other machines, and PORT is 8080 by default. HOSTS lists the names that people call it by, separated by commas, such as notes.example.com or a router's nas.lan or nas.fritz.box. The server refuses any other, apart from an address or a local name such as localhost.
- STET_BEHIND_PROXY=https says that a proxy in front of it handles TLS. With no proxy, as on a local network, set it to `none`. Passwords and cookies then travel unencrypted.
- DATA is the folder that it saves in, which has to be on a disk that lasts. After the first start, set DATA_THERE=1, so that it won't start empty if that disk is missing. Back it up with `out/backup --from FOLDER --to NEW_FOLDER`, and never with cp.
- SMTP is the mail relay's HOST:PORT, and SMTP_LOGIN is user:password@HOST if it needs a login. MAIL_FROM is the sender's address, and SITE_URL is where a mail's links lead.
