# Third Jar From the Left

This web app tells a blind cook, in plain text, which containers are no longer where her fingers expect them.

The cook lists her shelves, notes which containers feel alike, and invites her helpers and housemates. Before they leave, they report what they moved, added or used up, or confirm that nothing changed. Her first screen is a report for her screen reader, which leads with the spots that could fool her and names anyone who hasn't checked out. She can accept what she has heard, whole or a shelf at a time, or ask for a shelf to be put back. She and her people are then told the fewest moves that would do it.

## Try it
It needs no settings. This starts the server, which prints any mail that it would send:

    stet run --watch

1. Open http://127.0.0.1:8081 and press "Create an account". Enter `mara@example.com`, the name `Mara` and the password `a-password`, and press "Join". Copy the code that the server prints into "Code", and press "Join" again.
2. Press "Set up my kitchen". Name a shelf `Baking`, give its containers as `flour, sugar, salt, rice`, and press "Add shelf".
3. Go to "Alike", and pick sugar and salt. Close the list with Escape, and press "These feel alike".
4. Go to "People", enter `ann@example.com`, and press "Invite".
5. In a private window, create an account in the same way for `ann@example.com`, named `Ann`. Press "Join Mara's kitchen".
6. As Ann, press the salt. Choose the position "Second from the left, between flour and sugar", and press "It's there now".
7. As Mara, go to "Report". This is what she hears:

> 2 places could fool your fingers. 2 containers are not as you expect.
>
> Ann hasn't checked out, so something may be unreported.
>
> **Check before you use these**
> - Baking, second from the left, now holds salt instead of sugar. They feel alike. Look for sugar third from the left.
> - Baking, third from the left, now holds sugar instead of salt. They feel alike. Look for salt second from the left.

Mara can now press "Accept this as normal" or "Ask for Baking to be put back". Ann's screen shows the one move that puts it back. If Ann presses "Done" there, Mara's next report says "Nothing is reported out of place."

## Words
- What's *normal* is what the cook expects to find. The report compares the shelves with that.
- A *replacement* is a new container with the same name as one that she expects and that's gone.
- A shelf is *in order* when each container that she expects there, or its replacement, is in its spot, with only new ones to their right. It has a *gap* if one is gone and unreplaced.
- A container's feel is *not sure* if whoever added it couldn't say what it feels like.

NOTES.md has the rules in full.

## What's proved
`stet prove` shows that these hold for every input. The proofs are about the server alone. They cover calls that return, trust the store to save what it's given, and don't vouch for data that another release saved.

**Her report tells the truth** (src/promises.stet).
- It warns of every spot where she'd find a container with another name that feels like the one she expects there, or like its replacement, or where one of them is "not sure". It gives no other warnings. Each sends her to a container of the name she wants that isn't empty, or truly says that she's out.
- It has a sentence, with the true position, for every container that was moved, shifted, added, emptied or refilled, or is gone, and for no others. It says what a new one feels like, or tells her to check.
- It only says that nothing is out of place if that's so, and it names everyone who hasn't checked out.

**She accepts just what that report showed** (src/acceptances.stet). That holds for the whole report and for one shelf, and neither moves a container or checks anyone out. She's refused only if the report is too out of date, she's at her daily limit, or that shelf isn't there or has had a container move to or from another.

**A change does what it says** (src/change.stet). The function that makes one puts its container where it says, and loses, alters or reorders no other. It takes any change that could have happened, within the limits below, unless it puts back a container that she no longer expects. That it's handed the change that the person sent is only tested, and the server may first refuse a stale screen.

**The steps work** (src/step_promises.stet). Each can be done as it says, and doing them all puts every shelf without a gap in order, unless the list says that there's no room. The screens are sent the first ten in words. That they're the fewest is only tested.

**Nothing that's saved can break these rules,** even by code that's added later (src/state.stet).
- Only the cook and the people she has let in change her kitchen. They come in only by her unexpired invitation, and only they or she can end that.
- Only she changes what's normal, adds, removes or renames a shelf, or changes the name or the feel of a container that's already there. A visitor's replacement for one that feels like another, or is "not sure", keeps that feel or is "not sure".
- On a shelf with changes that she hasn't accepted, only her acceptance alters which containers she expects, their order, or which are empty.
- A visitor who changes the shelves has it listed in an open visit. Only they or she can end that, and her history then says that she crossed them off, or gives the true number of changes.
- Only she makes or withdraws a request. Otherwise it ends just when its shelf is in order or is removed.
- No container is in two places. No two on the shelves come to have the same name, and none gets a name with a comma, apart from names that the kitchen already had.
- Nothing in the history is changed or removed. Past an account's daily limit, it only adds an entry to end a visit or a membership.

**None of this app's limits traps anyone** (src/endings.stet). A member can always check out of an open visit, and leave. The cook can always cross off a visitor and remove a person. The server can still turn a request away, as it does after 100,000 saves by one account in a day.

**A kitchen is private** (src/access.stet and privacy.stet). The server opens it only for its cook and her people, and the history only for her. The visitor's screen tells a helper nothing of anyone else's visit, and a stranger nothing of the kitchen. That doesn't cover how long a reply takes.

`stet prove --list-claims` has the exact claims, and some smaller ones.

## What's only tested
`stet test` runs the tests, which need Node 22.15 or later, and Chromium. Anything that has no claim is at most tested. These matter most:
- **Everything on the page.** That includes that it leads with the warnings, that the report she accepts is the one she heard, and that she's told if Back has loaded it again.
- **Which names count as the same,** and the words for positions. The proofs take both on trust.
- **The rest of the wording,** such as the order of the sentences, "moved" or "shifted", the summary's counts and the words for a change in the history.
- **Most of what her own edits do,** such as merging groups that feel alike, and making her own change normal at once.
- **How long a report can be accepted,** how the steps treat a shelf with a gap, and when a day's limits start again.
- **That no other route leaks** a kitchen, a visit or an invitation.
- **What happens with stale screens,** simultaneous reports, lost replies and crashes.

That an account is made only by its owner, and keeps its name and address, isn't proved either, but is checked at each save.

Besides plain cases, the tests compare the kitchen with a simple model over random series of changes, and follow the steps from all 5,040 ways to stand six containers on two shelves. They check labels, roles and focus, but **nobody has tried the app with a real screen reader.** It also knows only what people tell it.

## Limits
A kitchen has up to 30 shelves of 30 containers, and 30 people. A visit has up to 200 changes. The cook can't note a guest while her report names 30 visitors, though her people can still check in.

### Names
A shelf's or a container's name has up to 40 characters. A container can't be given a name with a comma, though one that was saved with a comma keeps it and can still be used.

No two containers on the shelves have the same name, and nor do two shelves. Names count as the same if they differ only in these ways:
- capitals, spaces at either end, or how an accent was typed
- the kind of apostrophe (' ’ ‘ ʼ)
- repeated spaces
- zero-width spaces (U+200B, U+2060 and U+FEFF)
- one closing period

**That list is the limit.** Any other names count as different, even if they sound the same, such as "brown sugar" and "brownsugar", or "flour" and "flower". A kitchen that an earlier release saved with two names that now count as the same keeps both, and they're called *twins*.

### A day's use
- An account may cause 2,000 history entries in a calendar day (UTC), over all kitchens. After that, anything of theirs that would add one, including joining a kitchen or accepting, is refused with "That's a lot for one day. Try again tomorrow.", and changes nothing. Checking out of an open visit, crossing someone off, leaving a kitchen and removing a person count too, but still work. So does whatever adds no entry, such as listing a shelf.
- A cook may send 40 invitations in 24 hours, and three to one address. A fourth is refused with "You've invited that address 3 times in a day. Try again tomorrow.", and sends no mail. An invitation counts even if it's withdrawn, declined or used.

A restart resets neither count. **These limits don't stop someone with many accounts,** and anyone can create one.

## Known limits
These two are bugs:
- If a visitor checks out, reports a change on the same page and is then crossed off, their screen wrongly says "You're checked out.", and doesn't offer "Nothing changed, check me out".
- The "Report" link does nothing while she's on her report, where it should load the newest. "Load the new report" works.

These can cost her a warning:
- Accepting one shelf loads the others again without saying that they've changed, so she may go on to accept a change that she hasn't heard.
- While her own change is waiting in her report, a helper is asked to undo it, and she gets no warning if they do. She's told so when she makes it.
- A helper can end her note about a container that she hasn't accepted yet, by reporting it gone and adding it again as feeling like nothing else.
- A position that was chosen in a container's dialog is dropped if they then press "Used up, and the container stays".
- "Used up, and the container is gone" is one press. If it's her own slip on a shelf with nothing to accept, she can't put the container back, and its note is lost.
- A shelf's list is split at commas and line breaks only, and isn't read back. So `flour, plain` is two containers, `flour; sugar` and `盐，糖` are one each, and a closing period stays in the last name.

These can mislead her, or leave her stuck:
- Renaming a replacement before she accepts it tells her that she's out of the old name, and she can't rename it back until she accepts.
- If she accepts the shelf where another shelf's replacement stands, her report says that it ran out, and her request for the other shelf can't be met.
- Accepting one shelf can end her request for another without warning, if all that kept it open was a replacement for a container that she no longer expects.
- If she moves a container from one shelf to another that has unaccepted changes, neither can then be accepted by itself.
- "1 move would put things back." is said even if a gap or a full shelf means that it wouldn't, and a gap can leave a mix-up after the last step. The list may also say that there's no room when another order of moves would make some.
- The Alike screen leaves out a container that's gone, so it can say that she has no notes while her report warns of one.
- People may share a name, so two Anns sound the same in her report, and she could cross off the wrong one. A helper called "You" sounds like her in the history. Only her list of people has their addresses.

These matter to whoever runs it:
- A huge kitchen can take gigabytes of disk within the daily limits, and anyone can create one. With 900 long names, each move writes about 1.6 MB, and with names of emoji, 30 helpers reached 6 GB in four minutes.
- There's no way yet to delete a kitchen or an account, or to change an account's name or address.

## The code
The server is in src/, the page is in site/src/, and both can use share/. AGENTS.md has advice on changing them.
- Start with arrangement.stet, change.stet and kitchen.stet, which are plain functions on a kitchen. names.stet says what makes two names the same, and replacements.stet what replaces what.
- differences.stet and findings.stet work out the report. order.stet, steps.stet and putting_back.stet say how to put things back.
- state.stet has the saved data and its rules, with their details in kitchen_rules.stet. access.stet says who may see what, and routes.stet lists the files that the page calls.
- promises.stet, step_promises.stet, promised_limits.stet, acceptances.stet, endings.stet and privacy.stet only say what's proved, and step_lemmas.stet is only for proving it.
- src/testing/ has the helpers that the tests share.

The page uses Stet's look, icons, dialog, toasts, relative_time, MultiSelect and, for a visitor's shelves, extra/sortable. It leaves out these:
- extra/sortable on the cook's own shelves, where a handle on every jar would double what she has to listen through.
- extra/data_table and extra/diff_view, since the report and the history are sentences to hear in order.
- A combobox for shelves and positions, which are short lists that a plain select suits.
- widgets/shortcuts, whose keys would compete with a screen reader's own.

## Putting it online
Stet's pages are experimental.

For a hosting service, run `stet release --verify --target x86_64-linux-gnu` and then `stet deploy docker`, which adds a Dockerfile and out/backup. Ship everything in out/, and give it these settings. `stet doc DEPLOY BACKUPS` has the rest.
- HOST=0.0.0.0 serves other machines, and PORT is 8080 by default. HOSTS lists the names that people call it by, separated by commas, such as notes.example.com or a router's nas.lan or nas.fritz.box. The server refuses any other, apart from an address or a local name such as localhost.
- STET_BEHIND_PROXY=https says that a proxy in front of it handles TLS. With no proxy, as on a local network, set it to `none`. Passwords and cookies then travel unencrypted.
- DATA is the folder that it saves in, which has to be on a disk that lasts. After the first start, set DATA_THERE=1, so that it won't start empty if that disk is missing. Back it up with `out/backup --from FOLDER --to NEW_FOLDER`, and never with cp.
- SMTP is the mail relay's HOST:PORT, and SMTP_LOGIN is user:password@HOST if it needs a login. MAIL_FROM is the sender's address, and SITE_URL is where a mail's links lead.
