# Reviews

Bugs 3 and 4 are still open. Bugs 1, 2 and 5 have been fixed. Of the points for the owner, the step on a shelf with a gap and a closing period have been dealt with, and she's now told when her own change is waiting.

## 2027-01-09, at a5b2265

Unless it says otherwise, Mara has Baking (flour, sugar, salt, rice) and Drinks (tea, coffee), sugar and salt feel alike, and Ann is her helper.

### What I tried
- In scenes: accepting a shelf with gaps, replacements, requests and moves between shelves, odd names, positions and revisions out of range, and the shelves changing under an open dialog. I also tried drags on a slow or dead network, a reload or sign-out while they were being saved, an ended session, and removing a helper whose page was open. I looked at a shelf of twelve at 1,280 and 700 wide.
- On the built server, with Chromium: a stranger, ten acceptances at once (one is taken), `kill -9` and a restart (the report is the same), and Back from another site. With 900 containers, all alike, all displaced and with the longest names, the report took 14 ms, a move at most 37 ms, and a screen at most half a second.

I saw no lost data, leak or server panic, and no proved rule broken.

### Bugs, worst first
1. **A name with the other kind of apostrophe is another container, so she's wrongly told that she's out, or loses a warning.** An iPhone types ’ where a laptop types '.
   - Input: Mara lists Spices as `za'atar, cumin`, and notes that they feel alike. Ann reports the za'atar gone, and adds `za’atar` first on Spices.
   - Right: it's a replacement, as `Za'atar` would be, since the two look and sound the same. So there's no mix-up or gap, and it stays in its group or is "not sure" (rule 12).
   - Seen: "Spices, first from the left, now holds za’atar instead of za'atar. They may feel alike. You're out of za'atar.", and "Spices can't be put back while za'atar is gone."
   - If Ann answers "Nothing else in this kitchen", that stands. Mara accepts, Ann swaps the two jars, and there's no warning. With `za'atar` typed there are two.
   - One shelf also takes `za'atar, za’atar, brown sugar, brown  sugar` (with two spaces) as four containers.
2. **After a reload on another screen, Back swaps her report without telling her.**
   - Input: Ann moves coffee to first. Mara hears her report, goes to Shelves and reloads that. Ann moves salt to second. Mara presses Back, and then "Accept this as normal".
   - Right: "Back returns to the report that she last loaded" (NOTES.md), with "There's a newer report". Accepting leaves the salt and sugar in her report. That's what happens without the reload.
   - Seen: Back shows the newest report, with no notice that it's another one. Accepting makes the swap normal, and she hears "Nothing is reported out of place."
3. **A visitor who was crossed off can be told that they checked out.**
   - Input: Ann presses "Nothing changed, check me out". On the same page she then drags salt to second, and Mara crosses her off.
   - Right: "You aren't checked in.", with "Nothing changed, check me out", as she gets without the first press. NOTES.md says that someone who was crossed off may then confirm that.
   - Seen: "You're checked out. Thank you. Mara's report is up to date.", and no such button. Mara's history says "You crossed off Ann, who hadn't checked out."
4. **The "Report" link doesn't load the newest report while she's on that screen.**
   - Input: Mara has her report open, Ann moves a container, and Mara presses "Report".
   - Right: "a link loads the newest" (NOTES.md).
   - Seen: nothing happens. The old report stays, though it's still marked "Out of date".

### For the owner to decide
These look deliberate, and I saw each one. Any of them could hurt a user.
- **Accepting one shelf silently reloads the others.** Ann moves coffee to first and empties the rice. Mara hears that, and presses "Accept Drinks as normal". While the question is open, Ann moves salt to second. Mara hears "Accepted Drinks." and the new counts, but not that Baking has changed since she heard it. "Accept Baking as normal" then makes the swap normal. SPEC.md says that her acceptance never covers changes made after she loaded the page, and accepting the whole report does tell her of later changes.
- **On a shelf with a gap, the step can make a new mix-up.** Ann reports the rice gone, and moves sugar to the end of Drinks. Mara reads one warning, and "1 move would put things back." That move is sugar to third on Baking, which is the salt's spot. After "Done" there are two warnings and no steps. Second from the left would have left none.
- **Accepting the shelf where a replacement stands leaves a request that can't be met.** Ann reports the salt gone, and adds a new salt to Drinks. Mara asks for Baking to be put back, and accepts Drinks. Her report now says "Salt ran out.", and doesn't mention the salt on Drinks. Ann is told to put the old container back empty, which is refused with "There's already salt at Drinks". If she moves the new salt to third on Baking, the request stands, and the step says to move it back.
- **Accepting the other shelf can end a request unannounced.** With the new salt last on Drinks and a request for Drinks, accepting Baking ends that request. She's only told of requests for the shelf that she's accepting.
- **A visitor can end her note about a container that she hasn't accepted yet.** Ann adds cocoa, and Mara notes that it feels like coffee. Ann reports it gone, and adds cocoa second on Drinks, as feeling like nothing else. It's in the coffee's spot, and there's no warning.
- **Her own move can keep her from accepting a shelf.** Ann moves salt to second, and Mara moves coffee to Baking herself. Neither shelf can be accepted by itself, so Drinks stays in her report unless she accepts the swap or it's put back. This is NOTES.md's open question.
- **"1 move would put things back." can be untrue.** She's told that even if a shelf has a gap, or the list ends with "There's no room". It also says that there's no room when taking another shelf's container home first would make some.
- **The Alike screen can deny her note.** With the sugar reported gone, it says "You haven't noted any containers as feeling alike.", while her report says of salt and sugar "They feel alike."
- **A helper called "You" sounds like her.** Her history then says "You moved salt…".

## 2027-01-09, at 1e97fd6: a second look

The code is the same as above, so those four bugs stand. The examples use the same kitchen.

### What I tried
- In scenes: her notes, renamings and own changes while a helper's are unaccepted, and odd ways of typing a shelf's list, an address or a guest's name. I tried an open report while offline, hidden or across a restart, checking out while a drag was being saved, double presses, two people on one browser, and Back after signing out. I also tried moving jars by touch on a scrolled shelf and to an empty one, random presses on five screens, and pictures at 320 wide.
- On the built server: data from two earlier releases (97ccfa8 and 41d657c), a second server on the same folder, and a journal that was cut short or had a bit flipped. With 900 containers and 30 helpers making 200 changes each, the report survived `kill -9`, and the history's pages had each of its 6,032 entries once.

I saw one more bug, and no lost data, leak, panic or proved rule broken.

### Bug
5. **Her note about a replacement gives no warning for its spot until she accepts it.**
   - Input: Ann reports the rice gone, and adds a new rice fourth on Baking, as "not sure". Mara checks it, as her report tells her to, and notes that rice and tea feel alike. She doesn't accept yet. Ann moves tea to fourth on Baking.
   - Right: "Baking, fourth from the left, now holds tea instead of rice. They feel alike. Look for rice fifth from the left." That's rule 9, and she gets it if she accepts Baking before the move. The Alike screen says "Rice and tea feel alike.", and "When one of these ends up in another's spot, your report begins with a warning." Fourth is where she expects rice, and where she last touched it.
   - Seen: "4 containers are not as you expect.", with no warning. The move is only listed under the shelves. It's the same if Ann says what the new rice feels like and Mara notes it too.

### For the owner to decide
I saw each of these. The first two matter most.
- **A helper can undo her own change, with nothing in the report's findings.** NOTES.md says that her change waits if its shelf has others. But she's told only "You moved salt…", as when it's normal at once.
  - Ann empties the rice, and Mara then moves salt to second on purpose. Ann's screen asks her to put that right, and she presses "Done". Sugar is now where Mara left the salt, and the only finding is "Rice ran out." The move shows only in the history and "Lately".
  - If Mara instead adds icing sugar fifth, as feeling like flour, there's no warning for that spot when flour takes it. Nor is there a sentence if Ann uses it up.
- **A shelf's list can be misread, and she hears only "The shelf is listed."** `flour, plain`, `sugar` and `salt` on three lines make four containers, so sugar is third when it's second. `1,5 kg flour` makes two. `盐，糖，面粉` and `flour; sugar; salt` each make one. A closing period, as in the form's own hint, stays in the name. So after `pepper, cumin, paprika.`, a new paprika gives "now holds paprika instead of paprika.. They may feel alike. You're out of paprika..", much as in bug 1.
- **Renaming a replacement tells her that she's out, and can't be undone before she accepts.** Ann replaces the salt in its spot, as feeling like sugar, and Mara renames it "sea salt". She reads "now holds sea salt instead of salt. They feel alike. You're out of salt.", and Baking has a gap. Renaming it back is refused with "Your report says that salt ran out."
- **A position that was chosen can be dropped.** Ann has moved the salt and emptied it. In its dialog she chooses second, and presses "Used up, and the container stays". The dialog closes, and only the emptying is saved, so the swap with sugar gets no warning.
- **Her own slip can't be taken back.** "Used up, and the container is gone" is one press, next to "Used up, and the container stays". On a shelf with nothing to accept, she isn't then offered "Put back salt", and her note about salt and sugar has gone.
- **Two visitors with one name can't be told apart,** as NOTES.md says. With a guest Ann and her helper Ann, she hears "Ann and Ann haven't checked out", and two sentences and buttons that are the same. She could cross off the wrong one.
- **A huge kitchen can take gigabytes of disk, within the daily limits.** A helper's move wrote 75 KB with 60 containers, and 1.6 MB with 900 that had the longest names. One helper's 1,990 moves took the data folder to 579 MB, and it then shrank to 3 MB. With names of emoji and 30 helpers, it reached 6 GB in under four minutes, and was still 3.4 GB a minute after a restart. Anyone can create such a kitchen.
