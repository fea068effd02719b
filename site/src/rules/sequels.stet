// How the child remembers each combination.
import ./combinations { Combination }

pub fn sequel_of(combination: Combination) -> Literal {
  match combination {
    :wolf_in_slippers => """
      I did the wolf from the [tales] with the [paints], to show you what we were up against. His
      feet came out like slippers. It's hard to dread someone in slippers.
      """
    :ninety_miles => """
      We measured in the [atlas]: ninety miles to the sea, and all of it uphill for the sea. I
      told the [shell] that it could stay.
      """
    :birthday_candles => """
      We made the birthday cake from the [recipes]. You held my wrist and I held the [matches],
      and then I put out every flame in the house with one breath.
      """
    :next_spring => """
      The sweet peas in the [seeds] came from the ones behind your mother in the [photograph]. “So
      they're sort of still her,” I said. You said yes, sort of. It was enough to sleep on.
      """
    :great_bear => """
      There was a bear in the [tales] who got put in the sky for safekeeping. I checked with the
      [telescope], and she was still there. So things did stay on.
      """
    :pigeons => """
      That spring I saw the pigeons through the [telescope], from start to finish. I came down and
      said, “So it isn't [seeds].” You said no. We both had some toast.
      """
    :her_name => """
      I laid the [letters] beside the [photograph] and said, “That's June.” You sat down on the
      floor. “That's my sister,” you said, and it came out rusty.
      """
    :backs_of_the_cards => """
      On the backs of the cards in the [recipes] were your mother's sums, down to the penny. “That
      was poor,” you said. “We just like the [toolbox].”
      """
    :twelfth_letter => """
      Halfway through a pie from the [recipes], you told me what the quarrel had been. Out loud it
      was so small. That night I saw you with the [letters], and a clean sheet of paper.
      """
    :still_life => """
      I set the [shell] and the [paints] in front of you, and waited. You were really good. “I
      chose,” you said, not looking up. “It isn't the same as giving up.”
      """
    :june_comes => """
      June came up the path, and she had your chin. Nobody mentioned the [letters]. She picked up
      the [fiddle], said that it was flat, and stayed for three weeks.
      """
    :claws => """
      At night the [clock] went click, click, click, and I knew from the [tales] what has claws
      and takes its time. He was on the fourth stair. He was always on the fourth stair.
      """
    :gale_warning => """
      The [radio] said that the sea was rising and would be very rough later. And we had some, in
      the [shell], in the house. I slept in my boots.
      """
    :scorch_mark => """
      My picture from the [paints] was taking too long to dry, so I helped it with the [matches].
      It was only the one curtain. I wouldn't go near a candle after that.
      """
    :where_she_went => """
      The lady in the [photograph] wrote the cards in the [recipes], so I asked when she was
      coming back for them. You told me. Then I worked out the rest, and took to checking that you
      were breathing.
      """
    :nothing_underneath => """
      The [atlas] said that we live on the outside of a ball. The [telescope] showed what there
      was to land on if we came off. I crossed the garden holding on to the grass.
      """
    :thumbelina => """
      A girl in the [tales] grew out of a flowerpot. I went through the [seeds] for the one with
      my picture, and then I asked you about it, on the bus, in my clearest voice.
      """
    :same_fiddle => """
      The child next to you in the [photograph] was holding our [fiddle]. It had the same chip. I
      asked at supper, and you said that my peas were getting cold.
      """
    :mended_again => """
      Other people got a new [radio]. We got out the [toolbox]. I drew my conclusion, and checked
      it with you in front of the head teacher.
      """
    :postmarks => """
      I followed the postmarks on the [letters] across the [atlas]. Each was farther off than the
      last, and each had a return address, underlined.
      """
    :art_school => """
      Pressed in the [atlas], at Paris, was an offer of a place at art school. It had the same
      name as the lid of the [paints]: yours. It was dated the spring before I was born.
      """
    :kitchen_band => """
      I found that if I hit the [recipes] just when the [radio] did, I was in the band. They never
      said anything, but I could tell that they were relying on me.
      """
    :playing_along => """
      I chased a tune on the [radio] with the [fiddle], always a step behind, until one evening we
      got to the end together.
      """
    :foghorn => """
      With a file from the [toolbox] I took the tip off the [shell], and blew. Three streets away,
      a dog answered.
      """
    :field_notes => """
      What came up looked nothing like the [seeds], so I did honest pictures with the [paints],
      holes and caterpillars included. Then I got more interested in the caterpillars.
      """
    :own_soup => """
      It took five months to get from the [seeds] to the soup in the [recipes]. It made one bowl.
      We had it with two spoons.
      """
    :small_worlds => """
      The end of the [telescope] unscrewed, and made the [shell] enormous. There were tiny houses
      stuck to it. Even the house had houses.
      """
    :pins => """
      Whenever the [radio] named a place, I pricked it in the [atlas] with a pin. Held up to the
      lamp, the pages were full of stars.
      """
    :sand => """
      There was pink sand in the folds of the [letters], and the same sand deep in the [shell].
      Somewhere there was a whole beach of it, going on without me.
      """
    :longitude => """
      With the [telescope] and the [clock] I worked out our position, as sailors did. I made it
      the middle of the Baltic. It was thrilling to be so close.
      """
    :escapement => """
      I opened the [clock] with the smallest thing in the [toolbox]. There was no secret. Each
      part just pushed the next. It was the best news I'd ever had.
      """
    :steamboat => """
      I bent a pipe from the [toolbox], lit a candle under it with the [matches], and a sardine
      can went round the bath under its own steam.
      """
    :new_bridge => """
      When the bridge of the [fiddle] snapped, I got out the [toolbox] and carved another from a
      ruler. The high notes are at four centimeters.
      """
    :own_country => """
      There was a wasteful amount of sea in the [atlas], so I added an island with the [paints].
      It had a flag, a language and no bedtime.
      """
    :shadow_play => """
      With the [matches], a candle and a sheet, I put on the whole of the [tales] in shadows. You
      had to buy a ticket, and also be the forest.
      """
    :the_bargain => """
      According to the [tales], anything that sings used to be a princess. I left the window open
      for the [fiddle], in case she wanted to go home.
      """
    :same_clock => """
      Through the window in the [photograph] you can just see our [clock]. It had known you when
      you were my age. I began asking it things, and then I began asking you.
      """
    :sunday_waltz => """
      A waltz came on the [radio], and you glanced at the [photograph]. So I made you show me how
      she did it, round and round the table.
      """
  }
}
