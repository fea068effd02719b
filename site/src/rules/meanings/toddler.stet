// What each thing means from one to three, when it is mostly a noise or a taste.
import ../meaning { Meaning }
import ../things { Thing }

pub fn meaning_of(thing: Thing) -> Meaning {
  match thing {
    :fiddle => Meaning {
      interest: :music,
      story: """
        I'm told I sat on the [fiddle] and it spoke. I got off, thought about it, and sat on it
        again.
        """,
    }
    :seeds => Meaning {
      interest: :music,
      story: """
        The [seeds] went shh-shh-shh. I shook them until they stopped, and in May a bean came up
        between the floorboards.
        """,
    }
    :letters => Meaning {
      interest: :making,
      story: """
        The [letters] were exactly as thin as the gap behind the skirting board. I posted all
        eleven. You got them out with a knitting needle, not laughing.
        """,
    }
    :photograph => Meaning {
      interest: :family,
      story: """
        There were very small people in the [photograph]. I said hello to them each morning, and
        looked behind it for their backs.
        """,
    }
    :recipes => Meaning {
      interest: :music,
      story: """
        The [recipes] and a wooden spoon were my first band. You say I had one song, and it lasted
        from March to October.
        """,
    }
    :atlas => Meaning {
      interest: :faraway,
      story: """
        I opened the [atlas] on the floor and stood in the Pacific. You told me my feet would get
        wet. I checked.
        """,
    }
    :telescope => Meaning {
      interest: :faraway,
      story: """
        I looked at you through the wrong end of the [telescope], and you went a long way off. I
        howled until you came back.
        """,
    }
    :shell => Meaning {
      interest: :nature,
      story: """
        I licked the [shell]. Then I left a crumb at its door each night, for whoever lived there.
        """,
    }
    :radio => Meaning {
      interest: :music,
      story: """
        I turned the knob on the [radio] and a whole brass band fell out. I danced the only way I
        could, with my knees.
        """,
    }
    :toolbox => Meaning {
      interest: :family,
      story: """
        I took one screwdriver from the [toolbox] and followed you round the house, tapping
        whatever you tapped and sighing when you sighed.
        """,
    }
    :clock => Meaning {
      interest: :making,
      story: """
        The [clock] had a heartbeat. I put it to bed in a tea towel, and kept opening its little
        door to see who was doing that.
        """,
    }
    :paints => Meaning {
      interest: :stories,
      story: """
        I ate the yellow out of the [paints] and put the blue on the wall. It was a horse. You
        never did paint over it.
        """,
    }
    :tales => Meaning {
      interest: :stories,
      story: """
        I read the [tales] aloud, upside down, in no known language. You say I did all the voices.
        """,
    }
    :matches => Meaning {
      interest: :nature,
      story: """
        I tipped out the [matches] and moved a woodlouse into the box. You came in, went white,
        and counted them twice.
        """,
    }
  }
}
