# Reviews

## 2027-01-09, at a5b2265

Unless it says otherwise, Mara has Baking (flour, sugar, salt, rice) and Drinks (tea, coffee), sugar and salt feel alike, and Ann is her helper.

### What I tried
- In scenes: accepting a shelf with gaps, replacements, requests and moves between shelves, odd names, positions and revisions out of range, and the shelves changing under an open dialog. I also tried drags on a slow or dead network, a reload or sign-out while they were being saved, an ended session, and removing a helper whose page was open. I looked at a shelf of twelve at 1,280 and 700 wide.
- On the built server, with Chromium: a stranger, ten acceptances at once (one is taken), `kill -9` and a restart (the report is the same), and Back from another site. With 900 containers, all alike, all displaced and with the longest names, the report took 14 ms, a move at most 37 ms, and a screen at most half a second.

I saw no lost data, leak or server panic, and no proved rule broken.

### Bugs, worst first
1. **A name with the other kind of apostrophe is another container, so she's wrongly told that she's out, or loses a warning.** An iPhone types ’ where a laptop types '.
   - Input: Mara lists Spices as `za'atar, cumin`, and notes that they feel alike. Ann reports the za'atar gone, and adds `za’atar` first on Spices.
   - Right: it's a replacement, as `Za'atar` would be, since the two look and sound the same. So there's no mix-up or gap, and it stays in its group or is "not sure" (rule 12).
   - Seen: "Spices, first from the left, now holds za’atar instead of za'atar. They may feel alike. You're out of za'atar.", and "Spices can't be put back while za'atar is gone."
   - If Ann answers "Nothing else in this kitchen", that stands. Mara accepts, Ann swaps the two jars, and there's no warning. With `za'atar` typed there are two.
   - One shelf also takes `za'atar, za’atar, brown sugar, brown  sugar` (with two spaces) as four containers.
2. **After a reload on another screen, Back swaps her report without telling her.**
   - Input: Ann moves coffee to first. Mara hears her report, goes to Shelves and reloads that. Ann moves salt to second. Mara presses Back, and then "Accept this as normal".
   - Right: "Back returns to the report that she last loaded" (NOTES.md), with "There's a newer report". Accepting leaves the salt and sugar in her report. That's what happens without the reload.
   - Seen: Back shows the newest report, with no notice that it's another one. Accepting makes the swap normal, and she hears "Nothing is reported out of place."
3. **A visitor who was crossed off can be told that they checked out.**
   - Input: Ann presses "Nothing changed, check me out". On the same page she then drags salt to second, and Mara crosses her off.
   - Right: "You aren't checked in.", with "Nothing changed, check me out", as she gets without the first press. NOTES.md says that someone who was crossed off may then confirm that.
   - Seen: "You're checked out. Thank you. Mara's report is up to date.", and no such button. Mara's history says "You crossed off Ann, who hadn't checked out."
4. **The "Report" link doesn't load the newest report while she's on that screen.**
   - Input: Mara has her report open, Ann moves a container, and Mara presses "Report".
   - Right: "a link loads the newest" (NOTES.md).
   - Seen: nothing happens. The old report stays, though it's still marked "Out of date".

### For the owner to decide
These look deliberate, and I saw each one. Any of them could hurt a user.
- **Accepting one shelf silently reloads the others.** Ann moves coffee to first and empties the rice. Mara hears that, and presses "Accept Drinks as normal". While the question is open, Ann moves salt to second. Mara hears "Accepted Drinks." and the new counts, but not that Baking has changed since she heard it. "Accept Baking as normal" then makes the swap normal. SPEC.md says that her acceptance never covers changes made after she loaded the page, and accepting the whole report does tell her of later changes.
- **On a shelf with a gap, the step can make a new mix-up.** Ann reports the rice gone, and moves sugar to the end of Drinks. Mara reads one warning, and "1 move would put things back." That move is sugar to third on Baking, which is the salt's spot. After "Done" there are two warnings and no steps. Second from the left would have left none.
- **Accepting the shelf where a replacement stands leaves a request that can't be met.** Ann reports the salt gone, and adds a new salt to Drinks. Mara asks for Baking to be put back, and accepts Drinks. Her report now says "Salt ran out.", and doesn't mention the salt on Drinks. Ann is told to put the old container back empty, which is refused with "There's already salt at Drinks". If she moves the new salt to third on Baking, the request stands, and the step says to move it back.
- **Accepting the other shelf can end a request unannounced.** With the new salt last on Drinks and a request for Drinks, accepting Baking ends that request. She's only told of requests for the shelf that she's accepting.
- **A visitor can end her note about a container that she hasn't accepted yet.** Ann adds cocoa, and Mara notes that it feels like coffee. Ann reports it gone, and adds cocoa second on Drinks, as feeling like nothing else. It's in the coffee's spot, and there's no warning.
- **Her own move can keep her from accepting a shelf.** Ann moves salt to second, and Mara moves coffee to Baking herself. Neither shelf can be accepted by itself, so Drinks stays in her report unless she accepts the swap or it's put back. This is NOTES.md's open question.
- **"1 move would put things back." can be untrue.** She's told that even if a shelf has a gap, or the list ends with "There's no room". It also says that there's no room when taking another shelf's container home first would make some.
- **The Alike screen can deny her note.** With the sugar reported gone, it says "You haven't noted any containers as feeling alike.", while her report says of salt and sugar "They feel alike."
- **A helper called "You" sounds like her.** Her history then says "You moved salt…".
