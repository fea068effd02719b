# Reviews

## 2027-01-08, of a27ab1e

**No bug was found.** There are seven things below for the owner to decide.

### What was tried

All of it was in Chromium, on the served page.

- **The rules, proved or not.** The page agreed with a separate model of README.md through 6,000
  random steps in 24 sittings. That compared the sparkling things, scenes, notebook, keepsake,
  copies, partings, scrapbook, "Same as last time" and the save. No scene named or drew a thing that
  hadn't been found, and a reading of all the prose found no unmarked mention.
- **Doing things twice.** Double clicks and double taps on buttons that open or close a dialog, and
  Enter held down, passed no extra year and painted nothing over.
- **Saves.** Two tabs, with a change during a drag and during the question about painting over. Full
  storage, a killed browser, a save from before the hallway, and saves that were cut short, doubled,
  nested or had a character changed. Twelve finished childhoods open in the hallway in 0.2 s.
- **Input.** Names with quotes, markup, emoji and Hebrew, and one typed through an IME. Dragging by
  mouse and finger, windows from 320 to 1,400 px wide, and dark mode.

### For the owner to decide

1. **Making room doesn't always let "Same as last time" work,** though README.md says that you can
   "make room and press it again". In No. 1, move nothing at 1. At 2, put the fiddle on the apple
   crate, the letters on the bed and the stool in the study, and let the year go by. Do the year at
   1 differently, with the telescope on the crate. At 2 the button says that the crate is taken. Put
   the telescope back, and it says that would be more than three. So in a year in which the original
   made three moves, a thing left in the way earlier blocks all three, and they have to be chosen by
   hand. Should the button make the moves that it can?
2. **A copy that gets ahead of its original can part from it,** against the ticket's "never parts".
   README.md says so. Play No. 1 through 3, do that year differently, and let 3 and 4 go by in No. 2
   with no moves. Then in No. 1 put the fiddle on the bed, and let 4 go by. No. 2 reads "Parts from
   No. 1 at 4". Nothing had warned that it was ahead.
3. **The keepsake isn't always "the thing that's in the most memories",** as a player would count
   them. Let eighteen years go by with no moves, and Wren takes the toolbox, which six memories
   name. Seven name the radio, which Wren picks up at 18. The page counts being picked up or
   combined, and not being a story's second thing. A test expects that, but README.md doesn't say it.
4. **The question about painting over doesn't say which childhood.** It reads "Wren's childhood will
   be gone for good.", with no number or age, and every copy has its original's name. So it can't
   catch a press on the wrong doorframe, and there's no undo.
5. **A save that's cut short understates the loss.** Cut a save of twelve finished childhoods inside
   the third. Ten are gone, and the page says "A saved childhood couldn't be read, so it has been
   painted over." This was seen only by editing the save.
6. **A killed browser loses its last saves without a word,** as README.md says. Killed just after
   five years had gone by, it came back with four of them. Closing it lost nothing.
7. **A childhood that's set aside can't be got back from the page.** One wrong letter in its look,
   "map" for "mop", has it painted over, though all its years are whole in `hallway.unread`.

A number can come again if the saved count is damaged. That was seen too, and the owner has already
accepted it.

## 2027-01-08, of 99eed58

**One bug was found, and it's rare:** it takes full storage and two tabs. There are six more things
for the owner to decide. The seven above still stand.

### What was tried

This review looked where the last one didn't. All of it was in Chromium, on the site that
`stet build` makes.

- **Storage.** Blocked, cleared under an open tab, and full and then freed, with one tab and two.
  Coming back by the Back button, and waking a frozen tab. When a script pressed buttons in two tabs
  in the same millisecond, one step was dropped without a word, but the save stayed whole.
- **Older versions.** Forty drawn childhoods have the same things and combinations as in builds of
  40e7f25 and fc67041. Tabs that ran fc67041 or 9057002 did no harm beside today's page.
- **The scrapbook can be filled.** 480 drawn childhoods gave all 38 combinations and all 15 callings.
- **The stories,** read for the orders in which they can come, and the pictures of five albums.
- **Windows and input.** Short and zoomed windows, a phone held sideways, forced colors, long names,
  and the focus in each dialog. A second finger, the wheel or a turned phone during a drag, and a tap
  on each of the 18 marks. Opening childhoods and scenes 180 times left no elements behind.

### The bug

**After a failed save, a tab ignores another tab's change, and never saves again.**

- **Input.** No. 1 is finished, and No. 2 is open at 6. Fill the site's storage, as another page at
  the same address could, and open two tabs. In tab A, let years go by until it says "Your changes
  couldn't be saved on this device." That was at 8, with 7 saved. In tab B, make room by painting
  over No. 1, and close B. In A, let five more years go by, and reload.
- **The right answer.** README.md says that if another tab has changed the hallway, "your step is
  refused. The page says so, and shows the game as it now is." So A should show No. 1 gone, and save
  the years that follow, since there's room. With one tab, painting over does get it saving again.
- **What it did.** A still showed No. 1, refused nothing, and played on to 13 without saving. The
  reload went back to 7. The first notice stays up, but if it has been dismissed, nothing more is
  said. A move in B, with the storage then freed, does the same.

### For the owner to decide

1. **A child can learn who June is, and two years later not know.** Drag the fiddle to the armchair
   at 2, the photograph there at 3, the letters there at 5, and the photograph to the bed at 6. At 8
   Wren says "That's June", and is told "That's my sister". At 10 Wren reads the letters for the first
   time: "Somebody called June was sorry." The letters had been found, at 6, so no rule is broken,
   but they were "just scribble" then.
2. **"Hasn't parted" can be said of a copy that leaves a different note.** Finish No. 1 with no moves,
   and do 18 differently: swap the toolbox and the matches, and carry the stool to the bedroom. No. 1
   takes the toolbox and No. 2 the seed packets, and the hallway says "Hasn't parted from No. 1".
   That follows README.md's rule. Should the keepsake count?
3. **At 400% zoom, the controls can cover the whole house.** With a copy's line of three moves, they
   leave 55 px of a 480 by 237 window, and none of a 320 by 160 one, where the scenes are read
   through a slot 29 px high. A phone held sideways keeps about half of its height.
4. **A long name is written over the mark for 18.** "Anne-Marie Smith" and "Jean-Christophe" fit the
   name's box, but take three lines on the doorframe, and the 18 is hard to read. It may vary by font.
5. **A finger can't get the names under "First found at".** They're only in tooltips, and neither a
   tap nor a long press shows one. In a finished game the house is gone, so a thing that was never
   found is only a gray picture.
6. **On a phone, a drag doesn't scroll the page,** though the rooms are stacked, so it can't reach a
   room that's out of view. Tapping the thing and then the shelf is the way round, but README.md
   doesn't say that it's needed.
