# Notes

There are no open questions about the spec. README.md explains the words used here, and has the limits and the known bugs.

## Rules that must always hold
Who may do what:
1. Anyone can create an account and set up one kitchen, and is then its cook. Nobody is in charge of the whole site.
2. A kitchen is seen and changed only by its cook and the people she has let in. They see its shelves, what's out of place, her requests and their own visit. Only she sees who else comes, and the history.
3. Only the cook lets people in, by inviting their email address. She can remove them, and they can leave.
4. Only the cook adds, renames or removes a shelf, renames a container, or changes her notes of what feels alike.

The report:

5. Positions are counted from the left, starting at one.
6. A change affects only the container that it names. It loses no other, and leaves them in their order.
7. Every container that isn't where the cook expects it is reported, whether it was moved or only shifted. None is reported that's just as she expects.
8. The report leads with every spot that holds something that feels like what she expects there, or like its replacement.
9. She's told what every new container feels like, or to check it.
10. When a visitor replaces a container that she expects, and that feels like another, the new one is either in the same group or "not sure". If the old one is "not sure", so is the new one.
11. Going back to her report never gives her a different one without telling her.

Visits and the history:

12. Whoever reports a change is a visitor until they check out, and can't then say that nothing changed.
13. Every visitor who hasn't checked out is named. Only their own check-out, or the cook's crossing them off, ends that.
14. No limit keeps a visit open, or keeps someone in her kitchen.
15. Nothing in the history is ever changed or removed.

Accepting and putting things back:

16. Only the cook can accept an arrangement as normal, whole or a shelf at a time. That moves no container, and never covers a change that was made after she loaded the report.
17. A change that she makes herself never hides one that someone else made.
18. Following the steps as worded puts every shelf without a gap in order, unless the list says that there's no room.
19. Only the cook makes or withdraws a request. Otherwise it stands until its shelf is in order.

## Other rules that a user would notice
### Containers
- **Feeling alike** comes in groups: if salt feels like sugar, and sugar like citric acid, all three feel alike. Whoever adds a container says what it feels like. If they aren't sure, she's warned as if it could pass for anything, until she settles it. Accepting doesn't settle it.
- **Using up.** Whoever uses a container up says whether it stays. If it's gone, those to its right count one place further left, and if it stays there empty, nothing shifts. One that's gone can be put back while she still expects it, and whoever does so has to say whether it's empty.
- **A replacement** takes her spelling, and counts as the container that it replaces, whoever added it. So it isn't a mix-up in its own spot, its feel counts for that spot wherever it stands, and on another shelf it hasn't moved. A visitor's stays in its group only if they say that it feels like one of that group, the old one included. Her own answer always stands.
- **She can come to expect two containers of one name,** by adding one while her report has the other as gone, or by accepting just the shelf where another shelf's replacement stands. One that's normal isn't a replacement, so the other shelf keeps its gap until she accepts that too, or the name is free again. If both are gone, a replacement is put back as the one whose shelf it's on, or else as the first, and its feel counts for both spots.
- **Twins** are told apart by spelling while she expects both, or both are on the shelves, so swapping them can be a mix-up. If she expects both, either can be put back beside the other. Neither can be added anew, or given as a name by renaming, while the other is on the shelves.
- **Finding** a container by part of its name ignores the same differences as comparing names does.
- **A change is refused** if anything on the shelves has changed since the person's screen showed them. Jars that they drag while an earlier drag is being saved are saved in turn, and spring back with it if it's refused.
- **A shelf is drawn as one row** on any screen, and scrolls sideways if it's too long.

### The report
- **It compares the shelves with what's normal,** so something that was moved and put back is only in the history.
- **A spot has one warning at most.** It says "may feel alike" if it's only because one of the two is "not sure".
- **Under each shelf** she hears first what's gone, then what was added or moved, and then what only shifted. "Moved" and "shifted" are a best guess, and only the positions are exact. A container that was moved and then slid back into its spot is called moved the next time that it shifts, unless she has accepted its shelf in between.
- **A "New" sentence** gives the feel after the position, and before any "The container is empty." It names the others on the shelves now that have that feel, in the order of the shelves and from the left. With more than three it names two, as in "basil, bay and 10 others". Otherwise it says "nothing else on your shelves", or for "not sure", "Check what the container feels like."
- **An open report doesn't change under her,** though its visitors and her requests stay up to date. She's told that there's a newer one, and loads it when she likes. A link loads the newest, and Back and Forward return to the one that she last loaded in that tab. If the page no longer has that one, as after a reload on another screen, she's put at the top of the newest, and first hears "This report was loaded again, and may have changed." Only Back and Forward say that.

### Accepting
- **She accepts the shelves as she loaded them,** all at once or just one, with whatever was added, used up or refilled there. The report is then loaded again, with whatever changed in the meantime, which she can accept separately. For one shelf she first hears "Accepted Drinks.", and her history says "You accepted Drinks as normal."
- **She can't accept** while a report is loading, or a request or another acceptance is being sent. She's asked to load the new report once more than 20 changes have followed hers, or once she has changed her shelves or her notes, or accepted anything.
- **Neither of two shelves can be accepted by itself** if her loaded report has a container on one that she expects on the other. In place of each one's button she reads "Drinks can't be accepted by itself, because salt moved from Baking to Drinks.", which names the first such container.
- **Her own change is normal at once,** unless it concerns a shelf that has changes she hasn't accepted, and then it goes in her report with those. Whenever it leaves its container in her report, even one that she put back and a helper had emptied, she hears at once "That isn't normal until you accept it in your report, so you won't be warned if someone undoes it." "Done" and a renaming never say that, and nor does her history.

### Putting things back
- **"How to put things back"** is on the visitor's screen and her shelves screen, where only the first step has "Done", which reports an ordinary move. It shows ten steps and counts the rest, and its positions assume that the earlier steps are done. Her report links to it, and counts the steps as of when it was loaded, up to any that there's no room for.
- **The steps** put her container directly after the one that she expects before it, or first. A new one that's in the way goes to its shelf's right end, and being empty doesn't matter. They go by destination shelf, then in her order, then new containers from the left. Among equally short lists, they leave alone the container that she expects furthest left, then the next, and new ones last.
- **A shelf with a gap isn't rearranged.** Other shelves' containers are taken home from it, and each of its own that's brought home goes directly after the nearest one that she expects before it, skipping any that's gone and unreplaced, or else first. A sentence after the steps names each one that's gone.
- **If a step would overfill a shelf,** the whole list ends there by saying that there's no room, even if that's past the tenth step. So if two full shelves have swapped a container, someone has to make room first.
- **She can make a request** for a shelf that wasn't in order when her report was loaded, and is refused if it's in order by then. Her people see it above the shelves and at the check-out. Asking and withdrawing each add a history entry, don't make a report out of date, and change nothing if they're repeated or the request has ended. It ends for good, with no entry, whatever puts its shelf in order: a change, her accepting, or her renaming another shelf's replacement that stands on it. Before she accepts, she's told of each request that it may end, or for one shelf, of just that shelf's.

### People
- **A visitor** is anyone who has checked in, has reported a change, or whom the cook has noted as here. Helpers and housemates are treated alike. She can also note a guest who has no account, whom only she can cross off. For a visit's first minute, her report says that they "came just now".
- **Checking out** needs no check-in. With no changes it's one press, and otherwise it first reads back the changes and the steps. Someone who was crossed off may then confirm that nothing changed, since that's a new visit with an empty list. Their earlier changes stay in her report and her history.
- **An invitation** lasts 14 days. For the limit on one address, capitals make no difference, but pat+1@example.com is another address than pat@example.com.
