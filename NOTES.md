# Notes

## Open questions about the spec
- **May a helper replace one of two saved names that sound the same?** Say that a kitchen was saved with za'atar and za’atar, and one is gone. It can be put back, but adding it anew is refused while the other is on the shelves, as for any name that's taken. The helper has to pick another name, so the shelf has a gap until she accepts. The alternative is to take the exact old spelling, which would let the pair last for ever.

## Rules that must always hold
Who may do what:
1. Anyone can create an account and set up one kitchen, and is then its cook. Nobody is in charge of the whole site.
2. A kitchen is seen only by its cook and the people she has let in. They see its shelves, what's out of place, her requests and their own visit. Only she sees who else comes, and the history.
3. Only the cook lets people in, by inviting their email address. She can remove them, and they can leave.
4. Only the cook adds, renames or removes a shelf, renames a container, or changes her notes of what feels alike.
5. Nobody changes a kitchen that they don't belong to.

The report:

6. Positions are counted from the left, starting at one.
7. A change affects only the container that it names. It loses no other, and leaves them in their order.
8. Every container that isn't where the cook expects it is reported, whether it was moved or only shifted. None is reported that's just as she expects.
9. The report leads with every spot that holds something that feels like what she expects there, or like its replacement.
10. Every visitor who hasn't checked out is named. Only their own check-out, or the cook's crossing them off, ends that.
11. Whoever reports a change is a visitor until they check out, and can't then say that nothing changed.
12. When a visitor replaces a container that she expects, and that feels like another, the new one is either in the same group or "not sure". If the old one is "not sure", so is the new one.
13. She's told what every new container feels like, or to check it.

Accepting:

14. Only the cook can accept an arrangement as normal, whole or a shelf at a time. That moves no container, and checks nobody out.
15. Her acceptance never covers a change that was made after she loaded the report.
16. A change that she makes herself never hides one that someone else made.

The history:

17. Nothing in the history is ever changed or removed.

Limits:

18. No limit keeps a visit open, or keeps someone in her kitchen.

Putting things back:

19. Following the steps as worded puts every shelf without a gap in order, unless the list says that there's no room.
20. Only the cook makes or withdraws a request. Otherwise it stands until its shelf is in order.

Going back:

21. Going back to her report never gives her a different one without telling her.

## Other rules that a user would notice
- An open report doesn't change under the cook. She's told that there's a newer one, and loads it when she likes. She can't accept while it's loading. A link loads the newest. The list of visitors does stay up to date.
- Back and Forward return to the report that she last loaded in that tab. If the page no longer has that one, as after a reload on another screen, she's put at the top of the newest, and first hears "This report was loaded again, and may have changed." Opening the app, following a link and reloading the report itself never say that.
- She accepts the shelves as she loaded them, and the report is then loaded again. It has whatever changed in the meantime, and she can accept that separately.
- She can also accept one shelf as she loaded it, with whatever was added, used up or refilled there. What she expects on the others stays. Her history says "You accepted Drinks as normal.", and she hears "Accepted Drinks." and then the newest report, which lists that shelf again if it has changed in the meantime.
- If her loaded report has a container on another shelf than she expects, neither shelf can be accepted by itself. In place of each one's button she reads "Drinks can't be accepted by itself, because salt moved from Baking to Drinks.", which names the first such container. A replacement that was added on another shelf hasn't moved, so it doesn't count.
- A loaded report can't be accepted, whole or in part, once more than 20 changes have followed it, or once she has changed her shelves or her notes, or accepted a report or a shelf. She's asked to load the new one.
- The report compares the shelves with what's normal, so something that was moved and put back isn't in it. It's still in the history.
- Under each shelf, she hears first what's gone. What was added or moved comes before what only shifted.
- "Moved" and "shifted" are a best guess, and only the positions are exact. A container that was moved and then slid back into its spot is called moved the next time that it shifts, unless she has accepted its shelf in between.
- Her own change is normal at once, unless it concerns a shelf that has changes she hasn't accepted. Then it goes in her report with those.
- Whenever her own change leaves its container in her report, she also hears at once "That isn't normal until you accept it in your report, so you won't be warned if someone undoes it." That goes by the container, so she hears it if she puts back one that a helper emptied. "Done" never adds it, nor does a renaming, and her history doesn't have it.
- Feeling alike comes in groups: if salt feels like sugar, and sugar like citric acid, all three feel alike.
- Whoever adds a container says what it feels like. If they aren't sure, she's warned as if it could pass for anything, until she settles it.
- A visitor replaces a container by adding one with the same name as one that she expects, and it takes her spelling. If the old one feels like another that she expects, the new one is "not sure" unless they say that it feels like one of that group, the old one included. If the old one is "not sure", so is the new one, whatever they say. Accepting doesn't settle that. Her own answer always stands.
- A "New" sentence gives the feel after the position, and before any "The container is empty." It names the others on the shelves now that have that feel, in the order of the shelves and from the left. With more than three it names two, as in "basil, bay and 10 others". Otherwise it says "nothing else on your shelves", or for "not sure", "Check what the container feels like."
- A spot has one warning at most, and a replacement in its own spot isn't one. A replacement's feel counts for that spot wherever it stands. They "may feel alike" if the warning is only because one of them is "not sure".
- A comma (",") is refused when a container is added or renamed. A name that was already saved with one stays, and its container can still be moved, used up, put back and renamed.
- No two containers on the shelves share a name, and nor do two shelves. README.md lists the differences that are ignored. Finding a container by part of its name ignores them too.
- A kitchen that was saved with two names that sound the same keeps both, for shelves or containers. While she expects both containers, or both are on the shelves, they're told apart by spelling. So swapping them can be a mix-up, and if she expects both, either can be put back beside the other. Neither name can be added, or given by renaming, while the other is on the shelves.
- Whoever uses a container up says whether it stays. If it's gone, those to its right count one place further left. If it stays there empty, nothing shifts.
- A container that was reported as gone can be put back while she still expects it. Whoever does so has to say whether it's empty.
- A shelf is in order when each container that she expects there is in its spot, with only new ones to their right. Being empty doesn't matter. A replacement counts as the container that it replaces, whoever added it.
- She can come to expect two containers of one name, by adding one while her report has the other as gone, or by accepting just the shelf where another shelf's replacement stands. One that's normal isn't a replacement, so the other shelf keeps its gap until she accepts that too, or the name is free again. If both are gone, a replacement is put back as the one whose shelf it's on, or else as the first, and its feel counts for both spots.
- "How to put things back" lists the fewest moves that put the shelves in order. It's on the visitor's screen, on her shelves screen and, without buttons, at the check-out. It shows ten steps and counts the rest. Positions assume that the earlier steps are done.
- Her container goes directly after the one that she expects before it, or first. A new one that's in the way goes to its shelf's right end. Steps go by destination shelf, then in her order, then new containers from the left. Among equally short lists, it leaves alone the container that she expects furthest left, then the next, and new ones last.
- A shelf has a gap if one of its containers is gone and unreplaced. It isn't rearranged: other shelves' containers are taken home from it, and each of its own that's brought home goes directly after the nearest one that she expects before it, skipping any that's gone and unreplaced, or else first. A sentence after the steps names each one that's gone.
- If a step would overfill a shelf, the whole list ends there by saying that there's no room, even if that's past the tenth step. So if two full shelves have swapped a container, someone has to make room first.
- Only the first step has "Done", which reports an ordinary move. Her report links to the steps, and counts them as of when it was loaded, up to any that there's no room for.
- She can ask for a shelf to be put back if it wasn't in order when her report was loaded, and is refused if it's in order by then. Her requests stay up to date in an open report, and her people see them above the shelves and at the check-out.
- Asking and withdrawing each add a history entry, within the daily limit, and don't make a report out of date. Asking again, or withdrawing a request that has ended, changes nothing.
- A request ends for good, with no entry, once its shelf is in order. That can be by a change, by her accepting, or by her renaming another shelf's replacement that stands on it. Before accepting the whole report, she's told of each request that it may end. Before accepting a shelf, she's told only of that shelf's, though another's ends too if all that kept it open was a replacement for a container that she no longer expects.
- She can't accept while a request or another acceptance is being sent.
- "Nothing changed, check me out" is one press, with her requests beside it. Only a check-out that has changes to read back repeats the steps.
- On any screen a shelf is one row, which scrolls sideways if it's too long.
- A change is refused if anything on the shelves has changed since the person's screen showed them. Jars that they drag while an earlier drag is being saved are saved in turn, and spring back with it if it's refused.
- A visitor is anyone who has checked in, has reported a change, or whom the cook has noted as here. Helpers and housemates are treated alike.
- For a visit's first minute, her report says that the visitor "came just now".
- Checking out needs no check-in. Accepting a report, removing a person or their leaving doesn't check them out.
- Someone who was crossed off may then confirm that nothing changed, since that's a new visit with an empty list. Their earlier changes stay in her report and her history.
- People may share a name, so two Anns sound the same in her report, and a helper called "You" sounds like her in the history. Her list of people has their addresses.
- She can note a guest who has no account. Only she can cross them off.
- An invitation lasts 14 days. For the limit on one address, capitals make no difference, but pat+1@example.com is another address than pat@example.com. An invitation that was declined or used still counts.
- README.md gives the daily limits. Every history entry counts against whoever caused it, including one that ends a visit or a membership. At the limit, checking out with no visit open is refused, and so are joining a kitchen and accepting a report or a shelf. What adds no entry, such as listing a shelf, still works.
- A kitchen has up to 30 shelves of 30 containers, and 30 people. A visit has up to 200 changes.
- There's no way yet to delete a kitchen or an account, or to change an account's name or address.
