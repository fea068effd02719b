# Just Out of Reach

Raise a child by deciding what goes on which shelf. Each year you may move three things in a drawn
house. The child grows, climbs, and investigates whatever is below the dashed line. A thing means
something different at two, five, eleven and fifteen, and pairs of discoveries turn into interests,
fears and awkward questions. After eighteen years you have a note on the kitchen table, and a
doorframe whose pencil marks each open a scene. The hallway keeps your doorframes, and any year can
be done differently.

It's a web page of HTML and SVG, written in Stet. Stet's pages are experimental, and this one has
been tried only in Chromium.

    stet run --watch    # serves the page, and prints its address
    stet test           # runs the tests
    stet prove          # proves the claims

## Playing

- Drag a thing to a shelf, or click it and then click a free shelf. Tab and Enter work too, and
  Escape puts it down. Dragging one thing onto another swaps them, which moves two. Without
  dragging, go by way of a free shelf, which costs no more.
- A drag doesn't scroll the page. So on a phone, for a room that's out of view, tap the thing and
  then the shelf.
- The names under "First found at" are tooltips, which a mouse or the keyboard shows, but not a
  finger.
- Carry the stool or the stepladder to a room to raise the line there.
- The things that sparkle are the ones that the child will go for. When you're ready, let the year
  go by.
- A mark on the doorframe opens its year at any time. The game is saved in the browser, and a
  browser that's killed may lose its last minute.
- A long name is written smaller on the doorframe, until all of it is clear of the highest mark.
- Only the arrangements are saved. A later version may reword a passage, but never change what was
  picked up or combined.
- Tabs share the hallway, and which childhood is open. If another tab has changed either since you
  looked, or since you were asked about painting over, your step is refused. The page says so, and
  shows the game as it now is.
- If a save fails, the page says so once, and you can play on. Your first step once there's room
  saves it all, even if the storage was cleared. But if another tab has changed the game meanwhile,
  your next step is refused as above, and what this tab couldn't save is gone.
- On a phone, a finished game's doorframe is drawn straight after the note. Tab follows that order
  only in browsers that have CSS `reading-flow`.
- In any window from 320 by 160 up, what stays put over the house or a story covers half of the
  height at most. In a short window, the year's controls and a scene's heading and buttons scroll
  with the rest. Notices aren't counted, since they go by themselves or can be dismissed.

## The hallway

- The page keeps up to twelve childhoods, numbered from 1 as they're begun. A number is never
  reused. One is open, and each keeps its own name, look and half-arranged year.
- "Hallway" shows their doorframes in order, and choosing one opens it. "Start another childhood"
  adds a new one and opens it, without asking. With twelve kept, adding one in any way is refused.
- Only "Paint over" removes one, and it asks first. The question gives its number and name, and the
  age on its plaque or that it's finished. If that was the open one, the highest-numbered opens, or
  a new one if none is left.
- "Do this year differently", in the scene at 7, adds and opens a copy with the same name, look and
  first six years. The house is as it was arranged for 7, with those moves spent.
- A copy *parts* from the childhood that it was copied from in the first year that both have lived
  in which the things picked up, their order or their combinations differ. The hallway says when
  that was, or that it hasn't happened, for as long as the original is kept. One that hasn't parted
  may still take a different keepsake.
- The scrapbook has each combination from the years gone by in the childhoods that are kept, and
  each calling from their notes. Choosing one opens the lowest-numbered childhood that has it, at
  that scene or the note. The blanks all come last, so that their places give nothing away.
- A save from before the hallway opens as No. 1. From your first step, the hallway is saved apart
  from it. So a tab that still has the old page open can't harm the hallway, and what's played in
  that tab doesn't reach it.
- If a saved childhood can't be read, the page says so, sets its text aside, and treats it as
  painted over. The others stay. If it was the only one, the new one takes the next number. The
  page can't restore a childhood that was set aside, and its notice about a save that was cut short
  may count too few losses.
- A tab that had read a childhood before it was damaged keeps it, and saves it again at its next
  step. That step is refused, and the childhood lost, if what's left shows that another tab has
  played since.

## Same as last time

- In a copy, the year's controls have a line such as "Last time: fiddle to the apple crate, stool to
  the study." It lists what the copy's own original had in a different place that year from the year
  before. Things come in the notebook's order, then the stool, then the stepladder.
- "Same as last time" puts those in those places, and everything else stays where it is. The year
  doesn't go by. The button is disabled when all that's listed is already in place.
- There's no line or button if the childhood isn't a copy, its original has been painted over, or
  that year hasn't yet gone by in the original.
- The button moves nothing, and says why, if one of the shelves is taken by something that isn't
  listed, or if with your own moves it would come to more than three. You can make room and press it
  again. Making room can itself cost a move too many, and then you choose the moves by hand.
- A copy that gets ahead of its original has no button in those years. If the original is then
  played on with moves of its own, the two may part, though you moved nothing in the copy.

## How the child behaves

The brief leaves these open, so they're this page's choices.

- A child reaches 1.2 times their height. The stool adds 30 cm from the age of two, and the
  stepladder 60 cm from seven. Each helps only in its own room, and they don't stack.
- The stool and the stepladder are part of the room, and needn't be found. A memory's picture may
  show them before they've been climbed.
- There are four stages: 1 to 3, 4 to 7, 8 to 12, and 13 to 18. A thing is investigated at most once
  in each. There's time for two things a year from 4 to 12, and otherwise one.
- An interest's strength is 1 for each memory that fed it, and 2 for each combination that did.
- A thing's appeal is the strength of the interest that it would feed, plus 2 if it has never been
  found, plus 5 if it's on the bed. A tie goes to the higher shelf. Nothing is random.
- Two things combine when the child picks up one of them, both have been found and are within
  reach, neither is feared, and the child's age is in that combination's range. Each combination
  happens once. A thing that lifts a worry, as described below, makes no other, and otherwise it
  makes the first that it can in the table in site/src/rules/combinations.stet. June comes only in a
  later year than the one in which "Why didn't you write back?" lifts.
- A fear keeps the child from its two things until another combination settles it.
- Once June has been named, no later passage treats her as a stranger. Knowing her name isn't
  knowing her in the photograph, so "Who is the other child?" can still be asked.
- A story brings in a second thing only if that has been found, is within reach and isn't feared.
- The calling in the child's note comes from their two strongest interests at eighteen. Of two that
  are equally strong, the one that's higher in the notebook wins. Each of the fifteen pairs has its
  own calling, whichever of its two is the stronger.
- At eighteen the child takes the thing that's in the most memories, of those that they've found,
  don't fear, and can reach in the house as it was at 18, with the furniture counted as usual. A tie
  goes to the one that was found first. A memory counts for the thing that was picked up and for a
  combination's two things, but not for a story's second thing.

## When a worry lifts

A worry is a fear or an awkward question, and its riddle points to two things. It lifts when the
child picks up one of them, and all of these hold at that moment:

- Both things have been found, counting the one in hand, and both are within reach.
- The worry began in an earlier year, and the child is old enough. That's 5 for a fear, 8 for "Who
  is the other child?", 9 for "Who planted me?", 10 for "Are we poor?", and 13 for "Why didn't you
  write back?" and "Was it because of me?"
- For a question, neither thing is feared. For a fear, the other thing may be, but the child never
  picks up a feared one. A fear that the year's first thing lifts doesn't hold up its second.
- The thing isn't lifting another worry. It lifts one at most, the highest in the notebook's list
  that it can.

A worry is *stalled* if, as the year begins, each of its two things has either been investigated in
that year's stage, or is one that this same worry makes the child fear.

Under each riddle, the notebook shows the first of these that applies to the year being arranged, or
nothing if none does. They name no thing.

1. "Will lift this year.", if letting the year go by now would lift it. This follows every move.
2. "Too late to lift.", if it's stalled and the year is 13 or later.
3. "Not before 13.", if the child is too young or it's stalled. The age is the worry's own or, if
   it's stalled, the later of that and the first age of the next stage.
4. "Another worry has to lift first.", if as the year begins the child fears either of a question's
   two things, or both of a fear's. This line stays even if that other worry is too late to lift.

A riddle with no line isn't a promise that it can be solved. The child may go on preferring other
things until the years run out.

A worry may begin too late to lift, even at 18. The note carries it.

After the last year there's no list, and the worries that are left are in the child's note. If
"Who is the other child?" is one of them and June has come, whether before or after it began, the
note says that the child has worked it out. Her visit lifts no worry.

## The rules, and how they're checked

### Proved

The proofs are about the rules, in site/src/rules. That the page uses the rules rightly, and saves
and shows their answers, is only tested. The other gaps are under "Where the proofs stop".

These hold for every way of arranging the house. Most are in childhood.stet. They check the code
against rulebook.stet, which is a separate statement of the rules above.

- **The child finds a thing only if height and furniture allow it.** In every memory, the thing is
  where you put it that year, and the child gets to it from the floor, or from furniture that's in
  that room and that they're old enough to climb. So no toddler gets at anything 150 cm up, and in a
  room with nothing to climb, nobody gets at anything 40 cm over their head.
- **The child chooses by current interests.** Each memory is of the most appealing thing among those
  that are within reach, not feared, and not yet investigated at this stage, and a tie goes to the
  higher shelf. That includes adding up the interests and the appeal, and deciding what's feared.
- **A year has one thing, or two from 4 to 12.** It has fewer only if nothing is left to pick up.
- **Each first discovery happens once, at a recorded age.** A thing's first memory is its discovery,
  no other is, and its recorded age is that memory's. A thing that wasn't found has no age.
- **A memory never mentions something that hadn't been found.** This is proved of the mentions that
  are marked in the prose, such as `[fiddle]`, of a combination's two things, and of the things that
  a picture may show. That every mention is marked, and each mark is read rightly, is only tested.
- **Things combine, and worries lift, just when the rules above say.** A thing lifts the highest
  worry that it can. A worry that has lifted never comes back. Fears never lock each other in: while
  there are any, one of their riddles points to a thing that isn't feared. A fear can still become
  too late to lift.
- **A year goes as it was foreseen.** Letting it go by changes no earlier memory, and adds just the
  ones that the sparkles promised. A worry lifts if, and only if, the notebook's line for it was
  "Will lift this year."
- **The notebook's other three lines are given as described.** After "Too late to lift.", no way of
  arranging the house lifts that worry, and after "Not before 13.", none lifts it before the age
  given. A riddle with no line points to a thing that isn't feared, and hasn't yet been investigated
  at this stage.
- **No year moves more than three things,** counting furniture, and no two things share a shelf.
  Until the game is over, a move within that limit is accepted. It shifts nothing else, except the
  thing that it swaps with. The moves left are three, less the things that aren't where they were.
- **The grown child always takes something from home,** and it's a thing that they found, don't
  fear, and can reach in the house as it was at 18.

These hold for the hallway, so long as its save isn't damaged. Damage can lose a childhood, or bring
a number back. They're in hallway.stet, lives.stet and scrapbook.stet.

- **Nothing that you do with one childhood changes another's years, house, name or look.** Playing
  changes only the open one, and opening, starting and copying change none.
- **Only painting over removes a childhood,** and it removes no other. The page never paints over
  without a yes to a question. That it removes the one that you were asked about is only tested.
- **There are never more than twelve, one is always open, and a number is never reused.** Adding one
  is refused just when there are twelve. Painting over the open one opens the highest-numbered, or a
  new one if none is left.
- **A copy begins with exactly the original's earlier memories and first discoveries,** and nothing
  from that year or later. It has the same name and look, and the house as it was for that year.
- **A copy parts in the first year that both have lived differently,** as described above.
- **The scrapbook has a combination or a calling if, and only if, a kept childhood has lived it.**
  Each is there once, and points to the lowest-numbered childhood that has it, and a combination to
  its year too. A calling takes all eighteen years. Which calling a childhood gives is only tested.

These hold for "Same as last time". They're in last_time.stet and following.stet.

- **The line lists just what the original moved that year,** each with the place that it went to.
  There's a list just when the original is kept and that year has gone by in it. The list's order
  and its words are only tested.
- **The button changes only the house that's being arranged,** and never the original, another
  childhood or a year gone by.
- **It puts what's listed in its place, and leaves everything else where it is.** It moves nothing
  instead just when two things would share a shelf, or more than three would have moved that year.
  What the page then says is only tested.
- **A copy that only follows its original never parts from it,** if you press the button whenever
  it's enabled, move nothing yourself, and let no year go by before it has in the original. That the
  page enables the button just when something listed is out of place is only tested.

### Checked as the page runs

A save is tested as it's loaded. A childhood can't be read if it has two things on a shelf, more
than eighteen years, or any year that moved more than three things. At the next save, the whole of
the damaged text is set aside in the browser's storage. That's under `hallway.unread`, and if it
happens again, `hallway.unread.2` and so on. A save from before the hallway goes under
`childhood.unread`.

### Where the proofs stop

- **The tables are taken as given:** the child's heights, the shelves, the interest that each thing
  feeds, and each combination's things, ages and order. The rulebook has its own copy only of what
  each fear is of and what lifts each worry. A test compares the tables with a record of them.
- **The prose is only tested, and read.** That every mention is marked is checked by searching all
  of it for a list of words that would give each thing away. No list can know every word, so any new
  or changed passage of a memory's prose, even a quiet year's, fails a test until it's recorded in
  site/src/rules/proofread.txt as having been read for mentions. The test names the passage and
  prints its line. It can't tell how well a passage was read, so a mention in other words gets past
  if the reader misses it. Headings and the note aren't in the record. The passages about June's
  letters and fiddle are also searched for words that would make her a stranger.
- That the right story is told, and when it brings in a second thing, are only tested too. Working
  out a childhood is proved not to panic, unless a mark names a thing that doesn't exist, and a test
  reads every mark.
- **Finding the childhoods in a damaged save is only tested,** by changing or dropping each
  character of one in turn. It's proved that if twelve or fewer are found, each keeps its years,
  house, name and look. If two have the same number, one gets a new one. If the count of childhoods
  begun is itself damaged, a number that was painted over may come again.
- **Everything that's drawn or clicked is only tested:** that the page passes the rules the right
  values and shows their answers, the lines of reach, the marks, the notebook and its order, the
  pictures, the hallway, the scrapbook's blanks, what's said of each thing and of a quiet year,
  the fit of names and of short windows, dragging, saving, and two tabs at once. Saving is tried
  through 80 drawn sittings, in which the storage fills, is freed, is damaged and is saved by
  another tab.
- **The rest of the note is only tested,** including which thing the child chooses to take, and
  whether they've worked out who the other child was.

### The model and the record

site/src/rules/model.tests is a second, plain child, written from this README. Drawn childhoods are
compared with it year by year, and so are 200 fixed ones that between them make every combination.
It also checks the note, and what the notebook, the sparkles and the scenes show in 36 games.
scrapbook.tests, beside it, has a plain hallway of those children, which checks the real one, its
partings, its scrapbook and "Same as last time" through drawn sittings.

A saved childhood is worked out afresh from its arrangements, so a change to how the child behaves
would retell it. The rule against that is only tested, by comparing 200 childhoods with a record of
what was picked up and combined in them.

## The code

| In site/src | |
|-|-|
| rules/ | The rules, their proofs and the child's prose, with no vars or views |
| art/ | The drawings, in centimeters |
| views/ | The house, the doorframe, the scenes, the hallway and the rest of the page |
| play.stet | The state, and saving it |
| captions.stet | What the page tells the parent |

The page uses Stet's look, dialog, toasts, tooltips and icons, and the dragging helper from
extra/sortable. It leaves `Sortable` itself, since shelves are places in a drawing and not rows in a
list. It leaves extra/zoomable, since the rooms stack on a phone and panning would compete with
dragging, and extra/undo, since putting a thing back already returns its move. The hallway and the
scrapbook are lists of pictures, with nothing to sort or filter, so they aren't tables.
