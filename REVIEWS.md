# Reviews

## 2027-01-08, of a27ab1e

**No bug was found.** There are seven things below for the owner to decide.

### What was tried

All of it was in Chromium, on the served page.

- **The rules, proved or not.** The page agreed with a separate model of README.md through 6,000
  random steps in 24 sittings. That compared the sparkling things, scenes, notebook, keepsake,
  copies, partings, scrapbook, "Same as last time" and the save. No scene named or drew a thing that
  hadn't been found, and a reading of all the prose found no unmarked mention.
- **Doing things twice.** Double clicks and double taps on buttons that open or close a dialog, and
  Enter held down, passed no extra year and painted nothing over.
- **Saves.** Two tabs, with a change during a drag and during the question about painting over. Full
  storage, a killed browser, a save from before the hallway, and saves that were cut short, doubled,
  nested or had a character changed. Twelve finished childhoods open in the hallway in 0.2 s.
- **Input.** Names with quotes, markup, emoji and Hebrew, and one typed through an IME. Dragging by
  mouse and finger, windows from 320 to 1,400 px wide, and dark mode.

### For the owner to decide

1. **Making room doesn't always let "Same as last time" work,** though README.md says that you can
   "make room and press it again". In No. 1, move nothing at 1. At 2, put the fiddle on the apple
   crate, the letters on the bed and the stool in the study, and let the year go by. Do the year at
   1 differently, with the telescope on the crate. At 2 the button says that the crate is taken. Put
   the telescope back, and it says that would be more than three. So in a year in which the original
   made three moves, a thing left in the way earlier blocks all three, and they have to be chosen by
   hand. Should the button make the moves that it can?
2. **A copy that gets ahead of its original can part from it,** against the ticket's "never parts".
   README.md says so. Play No. 1 through 3, do that year differently, and let 3 and 4 go by in No. 2
   with no moves. Then in No. 1 put the fiddle on the bed, and let 4 go by. No. 2 reads "Parts from
   No. 1 at 4". Nothing had warned that it was ahead.
3. **The keepsake isn't always "the thing that's in the most memories",** as a player would count
   them. Let eighteen years go by with no moves, and Wren takes the toolbox, which six memories
   name. Seven name the radio, which Wren picks up at 18. The page counts being picked up or
   combined, and not being a story's second thing. A test expects that, but README.md doesn't say it.
4. **The question about painting over doesn't say which childhood.** It reads "Wren's childhood will
   be gone for good.", with no number or age, and every copy has its original's name. So it can't
   catch a press on the wrong doorframe, and there's no undo.
5. **A save that's cut short understates the loss.** Cut a save of twelve finished childhoods inside
   the third. Ten are gone, and the page says "A saved childhood couldn't be read, so it has been
   painted over." This was seen only by editing the save.
6. **A killed browser loses its last saves without a word,** as README.md says. Killed just after
   five years had gone by, it came back with four of them. Closing it lost nothing.
7. **A childhood that's set aside can't be got back from the page.** One wrong letter in its look,
   "map" for "mop", has it painted over, though all its years are whole in `hallway.unread`.

A number can come again if the saved count is damaged. That was seen too, and the owner has already
accepted it.
