# Third Jar From the Left

A kitchen check-out for helpers that tells a blind cook, in plain text, which containers are no longer where her fingers expect them.

> Spice shelf, third from the left, now holds sugar instead of salt. They feel alike. Look for salt second from the left.

The cook lists her shelves, notes which containers feel alike, and invites her helpers and housemates. Before they leave, they report what they moved, added or used up, or confirm that nothing changed. Her first screen is the report: the mix-ups, then anyone who hasn't checked out, then each shelf's changes. She can accept what she has read as the new normal, whole or a shelf at a time, or ask for a shelf to be put back. She and her people are told the fewest moves that would do it. NOTES.md has the rules, and REVIEWS.md has the known bugs.

    stet run --watch    # serves it at http://127.0.0.1:8081, and prints the mail that it would send
    stet prove          # proves the claims
    stet test           # runs the tests, which need Node 22.15 or later, and Chromium

It needs no settings. Create an account with the code that's printed, and press "Set up my kitchen". To try a helper's side, invite a second address and sign up with it in a private window.

## Limits
A kitchen has up to 30 shelves of 30 containers, and 30 people. A visit has up to 200 changes. The cook can't note a guest while her report names 30 visitors, though her people can still check in.

### Names
A shelf's or a container's name has up to 40 characters. A container can't be given a name with a comma, though one that was saved with a comma keeps it and can still be used.

No two containers on the shelves have the same name, and nor do two shelves. Names count as the same if they differ only in these ways:
- capitals, spaces at either end, or how an accent was typed
- the kind of apostrophe (' ’ ‘ ʼ)
- repeated spaces
- zero-width spaces (U+200B, U+2060 and U+FEFF)
- one closing period

**That list is the limit.** Any other names count as different, even if they sound the same, such as "brown sugar" and "brownsugar", or "flour" and "flower". A kitchen that an earlier release saved with two names that now count as the same keeps both, and they're called *twins*.

### A day's use
- An account may cause 2,000 history entries in a calendar day (UTC), over all kitchens. After that, anything of theirs that would add one, including joining a kitchen or accepting, is refused with "That's a lot for one day. Try again tomorrow.", and changes nothing. Checking out of an open visit, crossing someone off, leaving a kitchen and removing a person count too, but still work. So does whatever adds no entry, such as listing a shelf.
- A cook may send 40 invitations in 24 hours, and three to one address. A fourth is refused with "You've invited that address 3 times in a day. Try again tomorrow.", and sends no mail. An invitation counts even if it's withdrawn, declined or used.

A restart resets neither count. **These limits don't stop someone with many accounts,** and anyone can create one.

## Known limits
- People may share a name, so two Anns sound the same in her report, and she could cross off the wrong one. A helper called "You" sounds like her in the history. Only her list of people has their addresses.
- Accepting one shelf can end her request for another without warning, if all that kept it open was a replacement for a container that she no longer expects.
- There's no way yet to delete a kitchen or an account, or to change an account's name or address.

## What's proved
The proofs are about the server, and nothing on the page is proved. They cover calls that return, and trust the store to save what it's given.

Some words are used throughout:
- What's *normal* is what the cook expects to find.
- Two names are *the same* as described above. Which differences are ignored is only tested.
- A *replacement* is a new container with the same name as one that she expects and that's gone.
- A shelf is *in order* when each container that she expects there, or its replacement, is in its spot, with only new ones to their right. It has a *gap* if one is gone and unreplaced.

For everything that the server saves, even by code that's added later (src/state.stet):
- Only the cook changes what's normal. Nobody but her and the people she has let in changes the shelves or the visits.
- Only she invites people. They come in only by an unexpired invitation to their address, and only they or she can end that.
- A visitor can't add, remove or rename a shelf, or change the name or the feel of a container that's already there.
- If she expects two containers that feel alike, a visitor's replacement for one has that feel too, or is "not sure". If the one that she expects is "not sure", so is their replacement.
- A visitor who changes the shelves has an open visit afterward, with a longer list of changes. While a visit is open, its list is only added to, and only by its visitor.
- Only its visitor or the cook ends a visit. Her history then says that she crossed them off, or that they checked out, with the true number of changes. So someone whose visit lists a change can't end it by saying that nothing changed.
- If a shelf has changes that she hasn't accepted, only her acceptance alters which containers she expects there, their order, or which are empty. Her history records that acceptance.
- Each report has a revision number, which never comes to stand for other shelves.
- No two containers on the shelves have the same spelling, ignoring capitals. Nor do any become twins, unless there were already twins of that name on the shelves or in what's normal. No container is in two places, either on the shelves or in what's normal, and both have the same shelves.
- No container on the shelves gets a name with a comma, unless that name was already on the shelves or in what's normal.
- Only the cook makes or withdraws a request, and her history then says so. She can't make one for a shelf that's in order. Unless she withdraws it, a request ends just when its shelf is in order or is removed.
- Nothing in the history is changed or removed.
- Each history entry counts toward the day of the account that caused it. Past the daily limit, an entry is only added to end a visit or a membership.

Those are also checked at each save, apart from being in two places and having the same shelves. They start from an empty store, so they don't vouch for data that another release saved.

For the report that the server sends her (src/promises.stet):
- It has a warning for every spot where she expects one container and finds another with a different name, if what's there feels like hers or like its replacement, wherever that stands, or one of them is "not sure". It has no other warnings. Each names the spot and both containers, and says "may feel alike" just if it's only because of a "not sure". It then sends her to a container that has the name she wants and isn't empty, or says that she's out if there's none.
- It has a sentence for every container that was moved, shifted, added, emptied or refilled, or is gone, under each shelf concerned. The sentence names the container and its true position, and says if it was emptied or refilled. There's no sentence about a difference that isn't real.
- The sentence for a new container says which others on the shelves have its feel, or that none has, or tells her to check if it's "not sure". With more than three others, it names two and counts the rest.
- It only says that nothing is out of place if that's so.
- It lists every open visit, with its name and its number of changes, and no others.
- Its revision number is the one for the shelves that it describes.

For accepting (src/report.stet and ties.stet):
- Accepting a report makes the shelves normal exactly as that report showed them. Accepting one shelf does that for just that shelf. Neither moves a container or checks anyone out.
- After accepting a shelf she still expects every container that she did, unless that report showed it as gone.
- Either is refused just if the report is too out of date, or she has reached her daily limit. One shelf is also refused if the report has no such shelf, or shows that a container moved between it and another. A replacement on another shelf isn't a move.
- That the report she accepts is the one that she heard depends on the page, so it's only tested.

For the function that makes a change (src/change.stet and kitchen.stet). That it's handed the change that the person sent is only tested. The one intended exception is a visitor's replacement, whose feel may become "not sure".
- Positions are counted from the left. The container that the change names ends up as it says, at the position given and nowhere else. No other container is lost, altered or put out of order, and a change that's refused alters nothing.
- A container that was used up only counts as stocked again if someone says that they refilled it, or put it back with some in it.
- It takes any change that could have happened, unless that overfills a shelf, adds a name with a comma, repeats a name that's on the shelves (though a twin may be put back), or puts back a container that she no longer expects. The server may still refuse a stale screen, a full visit or someone at their daily limit.

For her own edits (src/kitchen.stet and listing.stet):
- Her own change doesn't alter what's normal on a shelf that has changes she hasn't accepted, and she can't remove such a shelf.
- The function that decides whether her change is waiting says so just if her report has a difference for the container that it's asked about. That it's asked about the one that she changed, and what she then hears, are only tested.
- Renaming or ungrouping a container alters no other.
- The containers that she notes as alike then have the same feel, both on the shelves and in what's normal.

For putting things back (src/step_promises.stet and order.stet):
- Each step can be done once those before it are. Its container is where it says, ends up where it says and after the neighbor that it names, and no other is lost or put out of order. None overfills a shelf.
- Doing all the steps puts every shelf without a gap in order, unless the list ends by saying that there's no room. **A gap can still leave a mix-up** after the last step, since whatever is to its right stands one place further left, and that shelf isn't rearranged. Her report then warns of it.
- It only says that there's no room on a shelf that's full by then. Another order of moves might still have worked.
- A container that's said to leave a gap really is gone. Nothing replaces it, unless she expects another of that name too.
- The list that's made for the screens has the first ten of those steps in words, the count of the rest, and the sentences for no room and for each gap.

For leaving (src/endings.stet), however many entries anyone has caused:
- A member can check out of their open visit, by confirming its list, and can leave the kitchen. The cook can cross off any visitor as her report lists them, and can remove anyone. That's about this app's own refusals. The server can still turn a request away, as it does after 100,000 saves by one account in a day.

For who sees what (src/access.stet and privacy.stet):
- The server opens a kitchen only for its cook or someone she has let in, and the history only for her.
- The visitor's screen gets the same reply or refusal whoever else has a visit. For someone who hasn't been let in, it's the same whatever is in the kitchen. That doesn't cover how long a reply takes, or the other routes.

## What's checked at run time
An account is made only by its owner, and keeps its name and address. That's checked at each save, and isn't proved.

## What's only tested
- **The rest of the wording:** the order of the sentences, "moved" or "shifted", that a spot's warning is given only once, the summary's counts, a shelf's new order, the order of the names that a new container feels like, and the words for a change in a visit and in the history. The proofs also take on trust the words for positions, capital letters, and the comparison of names.
- **The rest of her notes:** that groups merge and other groups are left alone, that a visitor's word for a feel is doubted in no other case, that a renaming or an ungrouping takes effect, that a container is described the same way in what's normal and on the shelves, and that no two shelves share a name.
- **The rest of the steps:** that they're the fewest, their order, which containers are left alone, how a shelf with a gap is treated, which container there's no room for, the count in her report, and that those left read the same after "Done", which is how anyone gets past the tenth.
- **The rest of her requests:** that she can make and withdraw one, that repeating either changes nothing, that neither makes a report out of date, that a restart keeps them, and who is shown them.
- **The rest of accepting:** how long a report can be accepted, the words of the refusals, which shelves her report offers, that her history gains just one entry, and that her other reports are then out of date. So is what her own change makes normal on a shelf with nothing to accept.
- **The rest of the daily limits:** that a day ends at midnight UTC, that a restart keeps the counts, that the limit is exactly 2,000, and both limits on invitations.
- **Everything on the page,** including that it leads with the mix-ups, accepts the report that she heard, and tells her if Back has loaded it again. So are the positions and notes that the server sends for each jar on the other screens.
- **That no other route leaks** a kitchen, a visit or an invitation, by its reply or its refusal, and that a stranger can't add to her history.
- **What happens with stale screens,** simultaneous reports, lost replies and crashes.

src/model.tests compares the kitchen and each warning, sentence, step and request with a plain model. Its random series move, add, replace, use up, put back, empty, refill, rename and regroup containers, and accept reports and single shelves, with up to three reports open at once. src/steps.tests follows the steps by their words alone from all 5,040 ways to stand six containers on two shelves, and checks that no shorter list exists. It does the same with a gap, and checks that no step puts her containers out of her order. src/names.tests tries random ways of typing a name wherever names are compared, and a kitchen with twins, which the model also starts from. src/own_changes.tests makes each kind of her own change after each kind of news. src/report.tests presses the report's buttons, its link and Back in random orders on a slow network, and compares what she accepts with what she heard. It also goes back and forward among links, typed addresses and reloads.

The tests check labels, roles and focus, but **nobody has tried it with a real screen reader.** The app knows only what people tell it.

## The code
Start with src/arrangement.stet, differences.stet, findings.stet, ties.stet and kitchen.stet, which are plain functions. So are order.stet, steps.stet and putting_back.stet, which say how to put things back. src/state.stet has the saved data and its rules, with their details in kitchen_rules.stet, and src/access.stet says who may see what. src/promises.stet, step_promises.stet, endings.stet and privacy.stet are only for proofs. src/routes.stet lists the files that the screens in site/src/ call. After changing a saved type, run `stet accept`.

The page uses Stet's look, icons, dialog, toasts, relative_time, MultiSelect and, for a visitor's shelves, extra/sortable. It leaves out these:
- extra/sortable on the cook's own shelves, where a handle on every jar would double what she has to listen through.
- extra/data_table and extra/diff_view, since the report and the history are sentences to hear in order.
- A combobox for shelves and positions, which are short lists that a plain select suits.
- widgets/shortcuts, whose keys would compete with a screen reader's own.

## Putting it online
Stet's pages are experimental.

For a hosting service, run `stet release --verify --target x86_64-linux-gnu` and then `stet deploy docker`, which adds a Dockerfile and out/backup. Ship everything in out/, and give it these settings. `stet doc DEPLOY BACKUPS` has the rest.
- HOST=0.0.0.0 serves other machines, and PORT is 8080 by default. HOSTS lists the names that people call it by, separated by commas, such as notes.example.com or a router's nas.lan or nas.fritz.box. The server refuses any other, apart from an address or a local name such as localhost.
- STET_BEHIND_PROXY=https says that a proxy in front of it handles TLS. With no proxy, as on a local network, set it to `none`. Passwords and cookies then travel unencrypted.
- DATA is the folder that it saves in, which has to be on a disk that lasts. After the first start, set DATA_THERE=1, so that it won't start empty if that disk is missing. Back it up with `out/backup --from FOLDER --to NEW_FOLDER`, and never with cp.
- SMTP is the mail relay's HOST:PORT, and SMTP_LOGIN is user:password@HOST if it needs a login. MAIL_FROM is the sender's address, and SITE_URL is where a mail's links lead.
