# Just Out of Reach

This is a game about raising a child, in which all that you decide is what goes on which shelf. Each
year you rearrange a few things in a drawn house. The child grows, climbs, and investigates whatever
is within reach. A thing means something different at two, five, eleven and fifteen, and pairs of
discoveries turn into interests, fears and awkward questions. After eighteen years you have a note
on the kitchen table, and a doorframe whose pencil marks each open a scene. The hallway keeps your
doorframes, and any year can be done differently.

It's a web page of HTML and SVG, written in Stet. Stet's pages are experimental, and this one has
been tried only in Chromium.

## Playing a year

You need Stet, and Node 22.15 or later. Run this in the project's folder:

    stet run --watch

When it prints `Open http://127.0.0.1:8080`, open that address. If you've played there before, use a
private window, so that nothing is saved yet.

1. The page says "Wren at 1" and "75 cm tall, and can reach 90 cm". A dashed line in each room shows
   that reach. Wren has an eye on the toolbox, which sparkles.
2. Click the fiddle, on top of the wardrobe in the bedroom. The page says "Not found yet. Out of
   reach by 95 cm. Tall enough at 13.", and a dashed box appears on each free shelf.
3. Click the box on the bed. The page says "2 moves left", and now the fiddle sparkles.
4. Click "Let the year go by". The first scene opens, and says:

   > **When I was 1**
   >
   > A first discovery, on the bed
   >
   > I'm told I sat on the fiddle and it spoke. I got off, thought about it, and sat on it again.

5. Click "Carry on". The page says "Wren at 2", and the doorframe has its first mark.

Every year goes that way. You can also drag a thing to a shelf, or use Tab and Enter, and Escape
puts a thing down. From the second year, carry the stool to a room to raise the line there. A
notebook then appears too, with the child's interests, discoveries and worries.

## What is proved, and what is only tested

`stet prove` proves the claims, and `stet test` runs the tests, some of which need Chromium. The
proofs are about the code in site/src/rules. That the page uses that code rightly, and saves and
shows its answers, is only tested. [The rules](#the-rules) are given in full further down.

### Proved

These hold for every way of arranging the house. The claims check the code against
rules/rulebook.stet, which is a separate statement of the child's rules.

- **The child finds a thing only if height and furniture allow it,** and finds it where you put it
  that year. So no toddler gets at anything 150 cm up, and in a room with nothing to climb, nobody
  gets at anything 40 cm over their head.
- **The child always picks up the most appealing thing that they can.** That includes adding up the
  interests and the appeal, settling a tie, and deciding what's feared. A year has fewer things than
  there's time for only if nothing is left to pick up.
- **Each first discovery happens once, at a recorded age.** A thing that wasn't found has no age.
- **A memory never mentions something that hadn't been found.** This is proved of the mentions that
  are marked in the prose, such as `[fiddle]`, of a combination's two things, and of the things that
  a picture may show.
- **Things combine, and worries lift, just when the rules say.** A worry that has lifted never comes
  back. Fears never lock each other in: while there are any, one of their riddles points to a thing
  that isn't feared.
- **A year goes as it was foreseen.** Letting it go by changes no earlier memory, and adds just the
  ones that the sparkles promised. A worry lifts if, and only if, the notebook said that it would.
- **The notebook's other lines are given as the rules say, and can be believed.** However the house
  is arranged, no worry lifts after "Too late to lift.", or before the age in "Not before 13." A
  riddle with no line points to a thing that isn't feared or yet investigated at this stage.
- **No year moves more than three things, and no two things share a shelf.** Until the game is over,
  a move within that limit is accepted, and shifts nothing else but what it swaps with. The moves
  that are left are counted rightly.
- **The grown child always takes something from home** that they found, don't fear and can reach.

These hold for the hallway, so long as its save isn't damaged.

- **Nothing that you do with one childhood changes another's years, house, name or look.**
- **Only painting over removes a childhood,** and it removes no other. The page never paints over
  without a yes to a question.
- **There are never more than twelve, one is always open, and a number is never reused.** Adding one
  is refused just when there are twelve, and the right one opens after the open one is painted over.
- **A copy begins with exactly the original's earlier memories and first discoveries,** and nothing
  from that year or later. It has the same name and look, and the house as it was for that year.
- **A copy parts in the first year that both have lived differently.**
- **The scrapbook has a combination or a calling if, and only if, a kept childhood has lived it.**
  Each is there once, and points to the right childhood, and a combination to its year too.
- **"Same as last time" lists just what the original moved that year,** whenever there should be a
  list. The button changes only the house that's being arranged. It makes all of those moves and no
  others, or makes none for just the two reasons that the rules give.
- **A copy that only follows its original never parts from it,** if you press that button whenever
  it's enabled, move nothing yourself, and let no year go by before it has in the original.

### Only tested

- **Everything that's drawn or clicked is only tested.** That includes the lines of reach, the
  marks, the pictures, the notebook and its order, the scrapbook's blanks, dragging, the layouts and
  every notice and caption. It also includes that painting over removes the childhood that you were
  asked about, the order of the "Last time" line, and when its button is enabled.
- **Saving is only tested,** with old saves, damaged saves, full storage and two tabs. Eighty drawn
  sittings mix the last three. The limits on a game and a hallway are checked each time that a save
  is loaded.
- **Finding the childhoods in a damaged save is only tested,** by changing or dropping each
  character of one in turn. It's proved that if twelve or fewer are found, each keeps its years,
  house, name and look.
- **The child's note is only tested,** except that there's something fit to take. That covers the
  calling, which thing is taken, and the worries that are left.
- **The prose is only tested, and read.** Tests check that the right story is told, when it brings
  in a second thing, and that each mark is read rightly. Working out a childhood is proved not to
  panic unless a mark names a thing that doesn't exist, and a test reads every mark.
- **That every mention is marked is only tested,** by searching the prose for words that would give
  each thing away, or make a stranger of June. No list can know every word, so a new or changed
  passage of a memory, even a quiet year's, fails a test until it's recorded in rules/proofread.txt
  as having been read. The test prints the line to add, but it can't tell how well the passage was
  read. Headings and the note aren't in that record.
- **The tables are taken as given.** They hold the child's heights, the shelves, the interest that
  each thing feeds, and each combination's things, ages and order. The rulebook has its own copy
  only of what each fear is of and what lifts each worry. A test compares the tables with a record.
- **That a saved childhood is never retold is only tested,** by comparing 200 childhoods with a
  record of what was picked up and combined in them.

The tests also have a second, plain child and a plain hallway, both written from the rules below.
Drawn childhoods are compared with that child year by year, and so are 200 fixed ones that between
them make every combination. It also checks the note, and what the notebook, the sparkles and the
scenes show in 36 games. The plain hallway checks the real one's copies, partings, scrapbook and
"Same as last time" through drawn sittings.

## The rules

### Arranging the house

- You may move three things a year, counting the stool and the stepladder. Only where they end up
  counts, so putting one back returns its move.
- A shelf holds one thing. Dragging one thing onto another swaps them, which moves two. Without
  dragging, you can go by way of a free shelf, which costs no more.
- The things that sparkle are the ones that the child will pick up if the year goes by now.
- Each year leaves a mark on the doorframe, which opens that year's scene at any time.

### What the child picks up

- A child reaches 1.2 times their height. The stool adds 30 cm from the age of two, and the
  stepladder 60 cm from seven. Each helps only in its own room, and they don't stack.
- The stool and the stepladder are part of the room, and needn't be found. A memory's picture may
  show them before they've been climbed.
- There are four stages: 1 to 3, 4 to 7, 8 to 12, and 13 to 18. A thing is investigated at most once
  in each. There's time for two things a year from 4 to 12, and otherwise for one.
- The child picks up the most appealing thing that's within reach, isn't feared, and hasn't been
  investigated at this stage. A tie goes to the higher shelf, and nothing is random.
- A thing's appeal is the strength of the interest that it would feed, plus 2 if it has never been
  found, plus 5 if it's on the bed. An interest's strength is 1 for each memory that fed it, and 2
  for each combination that did.
- Each thing that's picked up leaves a memory, and its first is its discovery. The memory's story
  brings in a second thing only if that has been found, is within reach and isn't feared.
- Two things combine when the child picks up one of them, both have been found and are within
  reach, neither is feared, and the child's age is in that combination's range. Each combination
  happens once. A thing that lifts a worry makes no other, and otherwise it makes the first that it
  can in the table in rules/combinations.stet.
- June, who is your sister, comes only in a later year than the one in which "Why didn't you write
  back?" lifts. Her visit lifts no worry.
- Once June has been named, no later passage treats her as a stranger. Knowing her name isn't
  knowing her in the photograph, so "Who is the other child?" can still be asked.

### Worries

A worry is a fear or an awkward question that a combination raises. A fear keeps the child from that
combination's two things until it lifts. The notebook gives each worry a riddle, which points to two
things. The worry lifts when the child picks up one of those, and all of these hold at that moment:

- Both things have been found, counting the one in hand, and both are within reach.
- The worry began in an earlier year, and the child is old enough. That's 5 for a fear, 8 for "Who
  is the other child?", 9 for "Who planted me?", 10 for "Are we poor?", and 13 for "Why didn't you
  write back?" and "Was it because of me?"
- For a question, neither thing is feared. For a fear, the one that isn't in hand may be. A fear
  that the year's first thing lifts doesn't hold up its second.
- The thing isn't lifting another worry. It lifts one at most, the highest in the notebook's list
  that it can.

A worry is *stalled* if, as the year begins, each of its riddle's things has either been
investigated in that year's stage, or is one that this same worry makes the child fear.

Under each riddle, the notebook shows the first of these lines that applies to the year being
arranged. None of them names a thing.

1. It says "Will lift this year." if letting the year go by now would lift it. This follows every
   move.
2. It says "Too late to lift." if the worry is stalled and the year is 13 or later.
3. It says "Not before 13.", or another age, if the child is too young or the worry is stalled. The
   age is the worry's own or, if it's stalled, the later of that and the next stage's first.
4. It says "Another worry has to lift first." if, as the year begins, the child fears either of a
   question's two things or both of a fear's, even when that other worry is too late to lift.

If none applies, there's no line. That isn't a promise, since the child may go on preferring other
things until the years run out. A worry may also begin too late to lift, even at 18.

### The note at eighteen

- The child's *calling* comes from their two strongest interests. Of two that are equally strong,
  the higher in the notebook wins. That order is Music, Living things, Far places, How things work,
  Make-believe and Family. Each of the fifteen pairs has its own calling, whichever is the stronger.
- The child takes the thing that's in the most memories, of those that they've found, don't fear,
  and can reach in the house as it was at 18, with the furniture counted. A tie goes to the one that
  was found first. A memory counts for the thing that was picked up and for a combination's two
  things, but not for a story's second thing.
- The worries that are left are in the note, and no longer in the notebook. If "Who is the other
  child?" is one of them and June has come, whether before or after it began, the note says that the
  child has worked it out.

### The hallway

- The page keeps up to twelve childhoods, numbered from 1 as they're begun. A number is never
  reused. One is open, and each keeps its own name, look and half-arranged year.
- "Hallway" shows their doorframes in order, and choosing one opens it. "Start another childhood"
  adds a new one and opens it, without asking. With twelve kept, adding one in any way is refused.
- Only "Paint over" removes one, and it asks first. The question gives its number and name, and the
  age on its plaque or that it's finished. If that was the open one, the highest-numbered opens, or
  a new one if none is left.
- "Do this year differently", in the scene at 7, adds and opens a copy with the same name, look and
  first six years. The house is as it was arranged for 7, with those moves spent.
- A copy *parts* from its original in the first year that both have lived in which the things picked
  up, their order or their combinations differ. The hallway says when that was, or that it hasn't
  happened, for as long as the original is kept. One that hasn't parted may still take a different
  thing from home.
- The scrapbook has each combination from the years gone by in the childhoods that are kept, and
  each calling from their notes. Choosing one opens the lowest-numbered childhood that has it, at
  that scene or the note. The blanks all come last, so that their places give nothing away.

### Same as last time

- A copy's controls have a line and a button if its own original is kept, and the year that's being
  arranged has gone by there. So a copy that gets ahead has neither, and if the original is then
  played on with moves of its own, the two may part though you moved nothing in the copy.
- The line lists what the original had in a different place that year from the year before, as in
  "Last time: fiddle to the apple crate, stool to the study." Things come in the notebook's order,
  then the stool, then the stepladder.
- The button, "Same as last time", puts those in those places, and everything else stays where it
  is. The year doesn't go by. The button is disabled when all that's listed is already in place.
- It moves nothing, and says why, if one of the shelves is taken by something that isn't listed, or
  if with your own moves it would come to more than three. You can make room and press it again.
  Making room can itself cost a move too many, and then you choose the moves by hand.

### Saving

- Each step is saved in the browser, under `hallway`. A browser that's killed may lose its last
  minute.
- Only your choices are saved, and each childhood is worked out afresh from them. A later version
  may reword a passage, but never change what was picked up or combined.
- Tabs share the hallway, and which childhood is open. If another tab has changed either since you
  looked, or since you were asked about painting over, your step is refused. The page says so, and
  shows the game as it now is. Whatever this tab hadn't been able to save is then gone.
- If a save fails, the page says so once, and you can play on. Your first step once there's room
  saves it all, even if the storage was cleared.
- A save from before the hallway, under `childhood`, opens as No. 1. From your first step, the
  hallway is saved apart from it. So a tab that still has the old page open can't harm the hallway,
  and what's played in that tab doesn't reach it.
- A saved childhood can't be read if its text is damaged, or it has two things on a shelf, more than
  eighteen years, or a year that moved more than three things. The page says so and treats it as
  painted over, so the others stay, or else a new one takes the next number. The notice about a save
  that was cut short may count too few losses.
- If two saved childhoods have the same number, one gets a new one. If the count of childhoods begun
  is damaged, a number that was painted over may come again.
- At the next save, the whole of a damaged text is set aside under `hallway.unread`, and if it
  happens again, under `hallway.unread.2` and so on. A save from before the hallway goes under
  `childhood.unread`. The page can't restore any of them.
- A tab that had read a childhood before it was damaged keeps it, and saves it again at its next
  step. If what's left shows that another tab has played since, that step is refused and the
  childhood is lost.

### Windows and phones

- In any window from 320 by 160 up, what stays put over the house or a story covers half of the
  height at most. In a short window, the year's controls and a scene's heading and buttons scroll
  with the rest. Notices don't count toward the half, since they go by themselves or can be
  dismissed.
- A long name is written smaller on the doorframe, until all of it is clear of the highest mark. In
  a scene's heading, a wide name wraps.
- A drag doesn't scroll the page. So on a phone, for a room that's out of view, tap the thing and
  then the shelf.
- The names under "First found at" are tooltips, which a mouse or the keyboard shows, but not a
  finger.
- On a phone, a finished game's doorframe is drawn straight after the note. Tab follows that order
  only in browsers that have CSS `reading-flow`.

## The code

| In site/src | What it holds |
|-|-|
| app.stet | The page, which puts the views together |
| play.stet | The page's state, and what each button does |
| captions.stet | What the page tells the parent, including its notices |
| saving/ | Keeping the hallway in the browser, and reading the save from before it |
| rules/ | The rules, their proofs and the child's prose, with no vars or views |
| views/ | The house, the doorframe, the scenes, the hallway and the rest, each with its own styles |
| art/ | The drawings, in centimeters |

The layouts for each size of window are in site/layouts.css, and the other shared styles are in
site/style.css. Most of the child's claims are in rules/childhood.stet.

A module's tests are beside it, in a .tests file of the same name. These are the others.

| In site/src | What it holds |
|-|-|
| helpers.tests | How the page tests open the page, play it and read it |
| rules/samples.tests | Childhoods, games and hallways for tests to start from |
| saving/*.tests | Tests of old saves, damage, full storage and two tabs |
| layouts.tests | Tests in windows of every shape |
| rules/model.tests | The plain child |
| against_the_model.tests | The comparison of the page with that child |
| rules/plain_hallway.tests | The plain hallway, and its comparison with the real one |
| rules/proofreading.tests, rules/vocabulary.tests | The record of what has been read, and the search for mentions |

The rulebook, the other spec functions, the plain child and the plain hallway look like copies of
the code. Keep each apart from what it checks, or one slip would change both.

The page uses Stet's look, dialog, toasts, tooltips and icons, and the dragging helper from
extra/sortable. It leaves `Sortable` itself, since shelves are places in a drawing and not rows in a
list. It leaves extra/zoomable, since the rooms stack on a phone and panning would compete with
dragging, and extra/undo, since putting a thing back already returns its move. The hallway and the
scrapbook are lists of pictures, with nothing to sort or filter, so they aren't tables.
