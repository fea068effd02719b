// What each thing means from thirteen to eighteen, when everything is personal.
import ../meaning { Meaning }
import ../things { Thing }

pub fn meaning_of(thing: Thing) -> Meaning {
  match thing {
    :fiddle => Meaning {
      interest: :music,
      story: """
        I couldn't say any of it, so I shut the door and said it to the [fiddle]. When I came out
        you were sitting on the stairs, pretending to look for a sock.
        """,
      echo: "I'd played until the [clock] ran down.",
    }
    :seeds => Meaning {
      interest: :nature,
      story: """
        The [seeds] were years out of date, and so was everything, and nobody understood me. I
        threw them at the railway bank. It's sweet peas from end to end now.
        """,
      echo: "You can see them from here with the [telescope].",
    }
    :letters => Meaning {
      interest: :family,
      story: """
        A friend had stopped speaking to me, and I sat up with the [letters] as if they were a
        manual. It takes nerve to write an eleventh time. In the morning I made you tea, unasked.
        """,
      echo: "I tied them up with a spare string from the [fiddle].",
    }
    :photograph => Meaning {
      interest: :family,
      story: """
        I'd hated my chin for a year when I saw it in the [photograph], on your mother, looking as
        if it could stop a bus. I've carried it higher since.
        """,
      echo: "It's a chin that goes with the handwriting in the [recipes].",
    }
    :recipes => Meaning {
      interest: :faraway,
      story: """
        At the back of the [recipes] was a card in an alphabet I didn't know. It took me a month
        to translate. It was dumplings, and it meant that we were from somewhere.
        """,
      echo: "I found the valley in the [atlas], right in the crease.",
    }
    :atlas => Meaning {
      interest: :faraway,
      story: """
        I measured in the [atlas], with a bit of thread, which college was the farthest from this
        house. You saw me. You said to allow for the curve of the earth.
        """,
      echo: "I thought of the [letters], and promised that I'd write.",
    }
    :telescope => Meaning {
      interest: :faraway,
      story: """
        I took the [telescope] onto the shed roof to be alone, and there was Saturn, with its
        rings on, really there. I forgot what I'd been furious about.
        """,
      echo: "I stayed until the [radio] went off the air.",
    }
    :shell => Meaning {
      interest: :nature,
      story: """
        I looked up the [shell] and learned that there are hardly any left. I made a placard. I
        was unbearable at dinner, and I was also right.
        """,
      echo: "The placard used up all the red in the [paints].",
    }
    :radio => Meaning {
      interest: :music,
      story: """
        At ten past one in the morning the [radio] played a song that was about me personally.
        They never said who it was by. I've been trying to write it ever since.
        """,
      echo: "I have the first eight bars, on the [fiddle].",
    }
    :toolbox => Meaning {
      interest: :making,
      story: """
        I slammed my door so hard that it came off. You said nothing, and left me alone with the
        [toolbox]. It's now the best-hung door in the house.
        """,
      echo: "I wedged it on the [atlas] while I did the hinges.",
    }
    :clock => Meaning {
      interest: :making,
      story: """
        I adjusted the [clock] to lose forty minutes every evening and win them back by dawn. I
        was never once late home. You told me later that you'd admired the work.
        """,
      echo: "The vital part was whittled from one of the [matches].",
    }
    :paints => Meaning {
      interest: :stories,
      story: """
        I used the [paints] on the same face thirty times, and told you that it was nobody, just
        an exercise. You asked if the exercise would like to come to supper.
        """,
      echo: "I kept the best one behind the [photograph].",
    }
    :tales => Meaning {
      interest: :stories,
      story: """
        I took the [tales] along to babysit, and heard your pauses coming out of my mouth. They're
        all about leaving home. How had I missed that?
        """,
      echo: "For the storm, I let them listen to the [shell].",
    }
    :matches => Meaning {
      interest: :nature,
      story: """
        You counted the [matches] and sniffed my coat. But I'd only been up the hill, with a very
        small fire, waiting for the badgers. You were almost disappointed.
        """,
      echo: "They liked the flapjack from the [recipes].",
    }
  }
}
