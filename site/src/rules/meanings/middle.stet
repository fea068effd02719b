// What each thing means from eight to twelve, when it can be read, tested and taken apart.
import ../meaning { Meaning }
import ../things { Thing }

pub fn meaning_of(thing: Thing) -> Meaning {
  match thing {
    :fiddle => Meaning {
      interest: :music,
      story: """
        The [fiddle] had four pale spots worn on its neck. I fitted my fingers into them, and out
        came a tune, as if it had been waiting.
        """,
      echo: "I propped up the [photograph] for an audience.",
    }
    :seeds => Meaning {
      interest: :nature,
      story: """
        I read the backs of the [seeds] and ran a fair test: one row praised, one row insulted.
        The insulted beans won. I still think about that.
        """,
      echo: "I watched for pigeons through the [telescope].",
    }
    :letters => Meaning {
      interest: :family,
      story: """
        I could read joined-up writing now, so I read the [letters], all eleven, with my back
        against the door. June was sorry in every one. I hadn't known you were a person things had
        happened to.
        """,
      echo: "Unlike the [tales], they just stopped.",
    }
    :photograph => Meaning {
      interest: :stories,
      story: """
        I noticed the shadow at the bottom of the [photograph]: whoever was holding the camera. I
        filled a notebook with who he was. By chapter nine he was a spy.
        """,
      echo: "The [letters] were clearly in code.",
    }
    :recipes => Meaning {
      interest: :making,
      story: """
        One card in the [recipes] said only “soda, enough.” I set out to learn how much was too
        much. You can still see the answer on the ceiling.
        """,
      echo: "I got most of it off with a chisel from the [toolbox].",
    }
    :atlas => Meaning {
      interest: :faraway,
      story: """
        Half the countries in the [atlas] had changed their names. I learned both sets. It had
        never struck me that the world was still being decided.
        """,
      echo: "I corrected the borders with the [paints].",
    }
    :telescope => Meaning {
      interest: :nature,
      story: """
        I aimed the [telescope] at the neighbors and got a swift instead, asleep on the wind. I
        never did find out about the neighbors.
        """,
      echo: "I traced its way south in the [atlas].",
    }
    :shell => Meaning {
      interest: :nature,
      story: """
        I learned that nobody had moved into the [shell]. Somebody had grown it, a ridge at a
        time. I went and had a long look at the doorframe.
        """,
      echo: "The top of the [fiddle] had just the same curl.",
    }
    :radio => Meaning {
      interest: :faraway,
      story: """
        After dark the [radio] could get other countries. I lay under the blanket, easing the dial
        through the hiss, and listened to the traffic report for Lisbon.
        """,
      echo: "I set the [clock] to their time.",
    }
    :toolbox => Meaning {
      interest: :making,
      story: """
        I took the [toolbox] to my bicycle and laid out all two hundred pieces on a sheet. It went
        back together with three left over, and ran better.
        """,
      echo: "I hid the three in the [recipes].",
    }
    :clock => Meaning {
      interest: :music,
      story: """
        The [clock] had a limp: tick, ta-tock. I drummed along on the table, the banister and my
        own head, until you asked if I could be gifted outside.
        """,
      echo: "Nothing on the [radio] swung like it.",
    }
    :paints => Meaning {
      interest: :stories,
      story: """
        I found out from the [paints] that shadows aren't black. They're blue, or violet, or
        green. I walked into things for a week, looking.
        """,
      echo: "The inside of the [shell] took eleven colors.",
    }
    :tales => Meaning {
      interest: :stories,
      story: """
        I was too old for the [tales], so I went through them with a pencil, fixing the endings.
        The witch had a point. It was her house.
        """,
      echo: "I did her side of it as a play for the [radio].",
    }
    :matches => Meaning {
      interest: :family,
      story: """
        The night the power failed, I was the one who knew where the [matches] were. You let me
        light the candle. We talked until it was a puddle.
        """,
      echo: "Without the lights, the [clock] seemed to tick more slowly.",
    }
  }
}
